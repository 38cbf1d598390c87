// Shows what a call that stops inside pensions_TRY does to a basis.
#undef NDEBUG
#include <assert.h>

#include "literals.h"

enum { BAD_KIND = 99 };

static void value_and_drop(const pensions_Basis *basis, uint8_t spouse_kind) {
  pensions_Member member = {.state = BYTES("retired"), .age = 65, .spouse.kind = spouse_kind};
  pensions_ValuationOrRefusal valuation = pensions_Basis_value(basis, &member);
  assert(valuation.kind == pensions_ValuationOrRefusal_ok);
  pensions_drop_Valuation(&valuation.ok);
}

static pensions_TryStatus try_value(pensions_Heap *heap, const pensions_Basis *basis, uint8_t spouse_kind) {
  return pensions_TRY(heap, value_and_drop(basis, spouse_kind));
}

int main(void) {
  pensions_Assumptions plan = {
    .transitions.states = LIST(State, {.name = TEXT("retired"), .ages = {65, 65}}),
    .transitions.moves = LIST(Move, {.from = TEXT("retired"), .chances = LIST(Row, {{65, 65}, 100 * PERCENT})}),
  };
  pensions_Heap heap = {0}, other = {0};
  static pensions_BasisOrRefusal basis;
  assert(pensions_TRY(&heap, basis = pensions_compile(&plan)) == pensions_RETURNED);
  assert(basis.kind == pensions_BasisOrRefusal_ok);

  // A stop with no heap, or with another, leaves the basis alone.
  assert(try_value(NULL, &basis.ok, BAD_KIND) == pensions_PANICKED);
  assert(try_value(&other, &basis.ok, BAD_KIND) == pensions_PANICKED);
  assert(try_value(&heap, &basis.ok, pensions_Spouse_nobody) == pensions_RETURNED);

  // A stop with its own heap frees it.
  assert(try_value(&heap, &basis.ok, BAD_KIND) == pensions_PANICKED);
  assert(try_value(&heap, &basis.ok, pensions_Spouse_nobody) == pensions_HEAP_LOST);
}
