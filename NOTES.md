# Notes

## Open questions
SPEC.md is a brief. These are the decisions that its owner is most likely to want otherwise.

- **What does "saved" compare with?** Here, with the dearest route that was eligible when the successful attempt began. A charity that used to have a single processor might rather compare with that one.
- **Does a gift that crosses a tier get the discount?** Here it doesn't. The whole gift is priced at the tier that earlier successful gifts have reached, and that price stands however late the attempt is settled.
- **May a fee be more than the gift?** Here it may not, since the charity would lose money. Such a route isn't eligible, so a gift of a few cents may have no route.
- **Is a declined card that comes back under a new gift id the same gift?** Here it's a new one, and is routed afresh. Only the page's id tells gifts apart.

## Rules that must always hold
1. **Nobody is charged twice.** A gift goes to another processor only after the last one has said that it refused for now. Silence, a lost connection, a restart or a repeated request never sends it on.
2. **No means no.** After a final decline, a gift goes to no other processor.
3. **The charity pays the least it can.** Each attempt uses the cheapest route that's eligible at that moment.
4. **Fees are exact to the cent,** and the report adds up to the gifts that were paid.
5. **Only money that arrived earns a discount.** A gift advances a tier once, and only if it succeeded.
6. **What a donor was told stays true,** even after a crash or a power failure.
7. **A donor's answer goes only to the processor that asked,** and only for the question that the donor saw.
