// A small batch job, which values a membership file under a made-up plan.
//
//   batch TABLES.csv MEMBERS.csv [--years] [--monthly]
//
// A member's age is in whole years, as in 52, or in years and months, as in 52+7.
// --years lists each year's payments, and --monthly pays all pensions monthly in advance.
// It exits with 1 if a member was refused, after valuing the rest, and with 2 if it couldn't run or
// finish. No output should be used after an exit with 2.
#include <errno.h>
#include <inttypes.h>
#include <stdio.h>
#include <stdlib.h>
#include <string.h>

#include "literals.h"
#include "reader.h"

enum { DEATH, DISABLED_DEATH, DISABLEMENT, SPOUSE_DEATH, TABLE_COUNT };
static const char *const table_names[TABLE_COUNT] = {"death", "disabled death", "disablement", "spouse death"};

// A spouse gets 24% of the salary if the member dies before retiring, and 60% of the pension after.
// Each pension is paid in `instalments` a year. A lump sum would leave that field out.
static pensions_BasisOrRefusal compile_plan(const pensions_RowList *tables, int64_t instalments) {
  const pensions_Ages spouse_ages = {15, 110};
  pensions_Assumptions plan = {
    .interest = 175 * PERCENT / 100,
    .transitions.states = LIST(State,
      {.name = TEXT("working"), .ages = {18, 64}, .next = SOME(TEXT("retired"))},
      {.name = TEXT("disabled"), .ages = {18, 64}, .next = SOME(TEXT("retired"))},
      {.name = TEXT("retired"), .ages = {58, 110}},
      {.name = TEXT("widowed early"), .life = pensions_Life_spouse, .ages = spouse_ages},
      {.name = TEXT("widowed"), .life = pensions_Life_spouse, .ages = spouse_ages}),
    .transitions.moves = LIST(Move,
      {.from = TEXT("working"), .to = SOME(TEXT("disabled")), .chances = tables[DISABLEMENT]},
      {.from = TEXT("working"), .to = SOME(TEXT("widowed early")), .chances = tables[DEATH]},
      {.from = TEXT("disabled"), .to = SOME(TEXT("widowed early")), .chances = tables[DISABLED_DEATH]},
      {.from = TEXT("retired"), .to = SOME(TEXT("widowed")), .chances = tables[DEATH]},
      {.from = TEXT("widowed early"), .chances = tables[SPOUSE_DEATH]},
      {.from = TEXT("widowed"), .chances = tables[SPOUSE_DEATH]}),
    .spouses.life_table = SOME({.ages = spouse_ages, .deaths = tables[SPOUSE_DEATH]}),
    .spouses.marriages = LIST(Marriage,
      {.ages = {18, 29}, .chance = 20 * PERCENT, .age_difference = -1},
      {.ages = {30, 79}, .chance = 70 * PERCENT, .age_difference = -3},
      {.ages = {80, 110}, .chance = 50 * PERCENT, .age_difference = -5}),
    .amounts = LIST(Text, TEXT("pension"), TEXT("salary")),
    .benefits = LIST(Benefit,
      {.name = TEXT("old age"), .payments = LIST(Payment,
        {.state = TEXT("retired"), .amount = TEXT("pension"), .instalments = instalments,
         .shares = LIST(Row, {{58, 110}, 100 * PERCENT})})},
      {.name = TEXT("disability"), .payments = LIST(Payment,
        {.state = TEXT("disabled"), .amount = TEXT("salary"), .instalments = instalments,
         .shares = LIST(Row, {{18, 64}, 40 * PERCENT})})},
      {.name = TEXT("spouse"), .payments = LIST(Payment,
        {.state = TEXT("widowed early"), .amount = TEXT("salary"), .instalments = instalments,
         .shares = LIST(Row, {spouse_ages, 24 * PERCENT})},
        {.state = TEXT("widowed"), .amount = TEXT("pension"), .instalments = instalments,
         .shares = LIST(Row, {spouse_ages, 60 * PERCENT})})}),
  };
  return pensions_compile(&plan);
}

static bool read_age(const char *cell, int64_t *age) {
  char *end;
  errno = 0;
  *age = strtoll(cell, &end, 10);
  return end != cell && !*end && !errno;
}

// Reads 52 or 52+7, and cuts the cell after the years. The library judges the number of months.
static bool read_age_and_months(char *cell, pensions_Member *member) {
  char *plus;
  strtoll(cell, &plus, 10);  // A plus sign in front of the years is part of them.
  if (*plus == '+') {
    size_t digits = strspn(plus + 1, "0123456789");
    if (digits < 1 || digits > 2 || plus[1 + digits]) return false;
    member->months = atoi(plus + 1);
    *plus = 0;
  }
  return read_age(cell, &member->age);
}

static bool read_spouse(const char *cell, pensions_Spouse *spouse) {
  spouse->kind = strcmp(cell, "assumed") == 0 ? pensions_Spouse_assumed
               : strcmp(cell, "nobody") == 0  ? pensions_Spouse_nobody
                                              : pensions_Spouse_aged;
  return spouse->kind != pensions_Spouse_aged || read_age(cell, &spouse->aged);
}

static pensions_Bytes bytes(const char *cell) { return (pensions_Bytes){(const uint8_t *)cell, strlen(cell)}; }

static bool add_row(const Reader *reader, pensions_RowList *tables) {
  char *cells[4];
  if (!read_cells(reader, cells, 4)) return false;
  int which = 0;
  while (which < TABLE_COUNT && strcmp(cells[0], table_names[which]) != 0) which++;
  if (which == TABLE_COUNT) return complain(reader, "unknown table");

  pensions_Ages ages;
  if (!read_age(cells[1], &ages.first) || !read_age(cells[2], &ages.last)) return complain(reader, "bad age");
  pensions_Decimal12OrNone rate = pensions_read_rate(bytes(cells[3]));
  if (!rate.is_some) return complain(reader, "bad rate");

  pensions_RowList *table = &tables[which];
  table->data = realloc(table->data, (table->size + 1) * sizeof *table->data);
  if (!table->data) give_up(reader->path);
  table->data[table->size++] = (pensions_Row){.ages = ages, .rate = rate.value};
  return true;
}

static void report_and_drop(const char *who, pensions_Refusal *refusal) {
  pensions_Text why = pensions_explain(refusal);
  fprintf(stderr, "%s: %.*s\n", who, (int)why.size, why.data);
  pensions_drop_Text(&why);
  pensions_drop_Refusal(refusal);
}

static pensions_Basis load_basis(const char *path, int64_t instalments) {
  pensions_RowList tables[TABLE_COUNT] = {0};
  Reader reader = open_reader(path, "table,first age,last age,chance");
  while (next_line(&reader)) {
    if (!add_row(&reader, tables)) stop_reading(&reader);
  }

  pensions_BasisOrRefusal basis = compile_plan(tables, instalments);
  for (int i = 0; i < TABLE_COUNT; i++) free(tables[i].data);
  if (basis.kind == pensions_BasisOrRefusal_failed) {
    report_and_drop(path, &basis.failed);
    exit(2);
  }
  return basis.ok;
}

// In place of a year, this asks for a row of values and not of payments.
#define VALUE_TODAY SIZE_MAX

// Prints the value, or one year's payment. Nothing is paid in a year that isn't listed.
static void print_figure(pensions_Decimal2 value, const pensions_Decimal2List *payments, size_t year) {
  pensions_Decimal2 centimes = year == VALUE_TODAY ? value : year < payments->size ? payments->data[year] : 0;
  printf(",%" PRId64 ".%02" PRId64, centimes / 100, centimes % 100);
}

static void print_row(const char *id, const pensions_Valuation *valuation, size_t year) {
  fputs(id, stdout);
  if (year != VALUE_TODAY) printf(",%zu", year);
  for (size_t i = 0; i < valuation->benefits.size; i++) {
    const pensions_BenefitValue *benefit = &valuation->benefits.data[i];
    print_figure(benefit->value, &benefit->payments, year);
  }
  print_figure(valuation->total, &valuation->payments, year);
  putchar('\n');
}

// Everyone gets a row for year 0, so that the list can be matched to the membership.
static void print_years(const char *id, const pensions_Valuation *valuation) {
  for (size_t year = 0; year == 0 || year < valuation->payments.size; year++) print_row(id, valuation, year);
}

static bool value_member(const Reader *reader, const pensions_Basis *basis, bool by_year) {
  char *cells[6];
  if (!read_cells(reader, cells, 6)) return false;
  pensions_Decimal2OrNone pension = pensions_read_francs(bytes(cells[4]));
  pensions_Decimal2OrNone salary = pensions_read_francs(bytes(cells[5]));
  if (!pension.is_some || !salary.is_some) return complain(reader, "bad amount");
  pensions_Member member = {
    .state = {(uint8_t *)cells[1], strlen(cells[1]), 0},
    .amounts = LIST(Decimal2, pension.value, salary.value),
  };
  if (!read_age_and_months(cells[2], &member)) return complain(reader, "bad age");
  if (!read_spouse(cells[3], &member.spouse)) return complain(reader, "bad spouse");

  pensions_ValuationOrRefusal valuation = pensions_Basis_value(basis, &member);
  if (valuation.kind == pensions_ValuationOrRefusal_failed) {
    report_and_drop(cells[0], &valuation.failed);
    return false;
  }
  if (by_year) print_years(cells[0], &valuation.ok);
  else print_row(cells[0], &valuation.ok, VALUE_TODAY);
  pensions_drop_Valuation(&valuation.ok);
  return true;
}

int main(int argc, char **argv) {
  bool by_year = false, monthly = false;
  for (int i = 3; i < argc; i++) {
    if (strcmp(argv[i], "--years") == 0) by_year = true;
    if (strcmp(argv[i], "--monthly") == 0) monthly = true;
  }
  if (argc != 3 + by_year + monthly) {
    fputs("usage: batch TABLES.csv MEMBERS.csv [--years] [--monthly]\n", stderr);
    return 2;
  }

  pensions_Basis basis = load_basis(argv[1], monthly ? 12 : 1);
  Reader members = open_reader(argv[2], "member,state,age,spouse,pension,salary");
  printf("member%s,old age,disability,spouse,total\n", by_year ? ",year" : "");
  int status = 0;
  while (next_line(&members)) {
    if (!value_member(&members, &basis, by_year)) status = 1;
  }

  pensions_drop_Basis(&basis);
  if (fflush(stdout) != 0 || ferror(stdout)) give_up("standard output");
  return status;
}
