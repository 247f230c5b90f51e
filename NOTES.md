# Notes

## Open questions
SPEC.md is a brief, so these were decided here. The owner may want them otherwise.

- **Is money spent on pages that aren't filmed yet overspending?** Not while the budget for those
  pages covers it. It's in the real cost, but is shown apart as "committed ahead". Before a scene
  begins, that goes for all its costs. Once it has begun, its invoices are set against what it has
  earned, so a half-filmed scene that was invoiced in full reads as over budget until it's finished.
- **What are shared rentals divided by?** By the pages of the scenes that they serve.
- **Does a credit note reopen its purchase order?** Yes, since it undoes part of an invoice. A
  refund that won't be billed again needs the order closed, or no order on the credit.
- **What about scenes that are added or cut during the shoot?** The plan is the original one, so
  every scene has to be on the schedule. An added scene can go on its last day with a budget of 0.
  A cut scene stays "not filmed" until it's taken off both lists.

## Rules that must always hold
1. Nothing counts twice: an invoice replaces the part of the purchase order that it settles.
2. A scene never earns more than its budget.
3. A reshoot adds only cost.
4. Shared costs are divided to the cent, among only the scenes that they serve.
5. Postponing a scene never looks like a saving, and overspending never looks like a delay.
6. No final cost is forecast below what's already invoiced or on order.
7. A record that can't be understood is refused by file and line, and never skipped.
