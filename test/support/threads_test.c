// Values the longest possible promises on several threads that share one basis.
#undef NDEBUG
#include <assert.h>
#include <pthread.h>

#include "literals.h"

enum { THREADS = 4, OLDEST = pensions_max_age };

// Everyone lives to the oldest age, and then leaves a spouse of age 1, who does too.
static pensions_Basis compile_longest(void) {
  pensions_RowList deaths = LIST(Row, {{0, OLDEST - 1}, 0}, {{OLDEST, OLDEST}, 100 * PERCENT});
  pensions_RowList all = LIST(Row, {{0, OLDEST}, 100 * PERCENT});
  pensions_Assumptions plan = {
    .transitions.states = LIST(State,
      {.name = TEXT("alive"), .ages = {0, OLDEST}},
      {.name = TEXT("widowed"), .life = pensions_Life_spouse, .ages = {0, OLDEST}}),
    .transitions.moves = LIST(Move,
      {.from = TEXT("alive"), .to = SOME(TEXT("widowed")), .chances = deaths},
      {.from = TEXT("widowed"), .chances = deaths}),
    .spouses.marriages = LIST(Marriage, {.ages = {0, OLDEST}, .chance = 100 * PERCENT, .age_difference = -OLDEST}),
    .amounts = LIST(Text, TEXT("pension")),
    .benefits = LIST(Benefit, {.name = TEXT("joint"), .payments = LIST(Payment,
      {.state = TEXT("alive"), .amount = TEXT("pension"), .shares = all},
      {.state = TEXT("widowed"), .amount = TEXT("pension"), .shares = all})}),
  };
  pensions_BasisOrRefusal basis = pensions_compile(&plan);
  assert(basis.kind == pensions_BasisOrRefusal_ok);
  return basis.ok;
}

static void *value_members(void *basis) {
  for (int64_t pension = 1; pension <= 2000; pension++) {
    pensions_Member member = {
      .state = BYTES("alive"),
      .age = pension % (OLDEST + 1),
      .spouse.kind = pensions_Spouse_assumed,
      .amounts = LIST(Decimal2, pension),
    };
    int64_t years = 2 * OLDEST + 1 - member.age;
    pensions_ValuationOrRefusal valuation = pensions_Basis_value(basis, &member);
    assert(valuation.kind == pensions_ValuationOrRefusal_ok);
    assert(valuation.ok.payments.size == (size_t)years && valuation.ok.total == years * pension);
    pensions_drop_Valuation(&valuation.ok);
    if (member.age == OLDEST) continue;

    // Each month takes a twelfth off the last year's payment.
    member.months = 1 + pension % 11;
    valuation = pensions_Basis_value(basis, &member);
    assert(valuation.kind == pensions_ValuationOrRefusal_ok && valuation.ok.payments.size == (size_t)years);
    assert(valuation.ok.total == ((12 * years - member.months) * pension + 6) / 12);
    pensions_drop_Valuation(&valuation.ok);
  }
  return NULL;
}

int main(void) {
  pensions_Basis basis = compile_longest();
  pthread_t threads[THREADS];
  for (int i = 0; i < THREADS; i++) assert(pthread_create(&threads[i], NULL, value_members, &basis) == 0);
  for (int i = 0; i < THREADS; i++) assert(pthread_join(threads[i], NULL) == 0);
  pensions_drop_Basis(&basis);
}
