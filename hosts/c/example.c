// The smallest caller: a pension of 1,000 francs a year, under a life table with three ages.
#include <stdio.h>

#include "literals.h"

static int refuse(pensions_Refusal *refusal) {
  pensions_Text why = pensions_explain(refusal);
  fprintf(stderr, "%.*s\n", (int)why.size, why.data);
  pensions_drop_Text(&why);
  pensions_drop_Refusal(refusal);
  return 1;
}

int main(void) {
  pensions_Assumptions plan = {
    .interest = 2 * PERCENT,
    .transitions.states = LIST(State, {.name = TEXT("retired"), .ages = {65, 67}}),
    .transitions.moves = LIST(Move,
      {.from = TEXT("retired"), .chances = LIST(Row, {{65, 66}, 50 * PERCENT}, {{67, 67}, 100 * PERCENT})}),
    .amounts = LIST(Text, TEXT("pension")),
    .benefits = LIST(Benefit, {.name = TEXT("old age"), .payments = LIST(Payment,
      {.state = TEXT("retired"), .amount = TEXT("pension"), .shares = LIST(Row, {{65, 67}, 100 * PERCENT})})}),
  };
  pensions_BasisOrRefusal basis = pensions_compile(&plan);
  if (basis.kind == pensions_BasisOrRefusal_failed) return refuse(&basis.failed);

  pensions_Member member = {
    .state = BYTES("retired"),
    .age = 65,
    .spouse.kind = pensions_Spouse_nobody,
    .amounts = LIST(Decimal2, 1000 * FRANCS),
  };
  pensions_ValuationOrRefusal valuation = pensions_Basis_value(&basis.ok, &member);
  pensions_drop_Basis(&basis.ok);
  if (valuation.kind == pensions_ValuationOrRefusal_failed) return refuse(&valuation.failed);

  printf("%lld centimes\n", (long long)valuation.ok.total);  // 173049 centimes
  pensions_drop_Valuation(&valuation.ok);
}
