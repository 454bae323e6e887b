# Notes

## Open questions about the spec
1. **What should a missing day count as, if not dry?** It's left out of the tank's run, so it adds no rain and uses no water. That flatters a record whose gaps fall in a drought, so each recommendation also gives the number of missing days, and the size that would be needed if they had all been dry. Gaps aren't filled with estimates.
2. **Over what time does a quote's limit on empty days apply?** To the worst 365 recorded days in a row. An average would let one bad drought hide among good years.
3. **How full is the tank when the record begins?** As full as one earlier run through the same record leaves it, starting from empty. Starting full would credit a large tank with water that never fell.
4. **Does all the rain on the roof reach the tank?** The spec gives no losses, so yes. To allow for gutters and a first-flush diverter, enter a smaller roof area.
5. **How few readings are too few?** Each of the twelve calendar months needs 20 readings within one year, though not all the same year. Otherwise no tank is recommended, since a winter's readings, or a record of wet days only, would pass almost any size.

## Rules that must always hold
1. Spreading a multi-day total keeps it to the tenth of a millimeter. No repair adds or loses rain.
2. A missing day is never silently treated as dry.
3. The recommended tank is the smallest stocked size that meets the quote's limit on empty days, or none is recommended.
4. No repair is made until the owner accepts it, and the readings as they were uploaded are kept.
5. Accepting a repair changes exactly the recommendations that the owner was shown.
6. A closed quote never changes.
7. Only the owner and their staff can see or change anything.
