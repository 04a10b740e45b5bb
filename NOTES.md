# Notes

## Open questions

- **What if no quantity avoids a shortage?** Batteries may expire before the last phones retire, and
  stock may run out before the order arrives. The service then recommends nothing, says so, and
  gives the fewest packs that prevent every shortage that buying can prevent.
- **Is it one company's service?** It's assumed so: every account sees the whole fleet.

## Rules that must always hold

1. A handset gives up each of its parts at most once.
2. Nothing is salvaged from a handset until it has been retired.
3. An expired spare is never fitted, and never counts toward a future repair.
4. The recommendation is the smallest whole number of packs that avoids a shortage in the
   projection that comes with it.
5. No spare is used twice: the stock is what came in, less what was fitted or written off.
6. Once the order is settled, a coming shortage is warned of, and retiring the phones that the
   warning names prevents it.
7. Only a manager changes the retirement plan, the assumptions or the order.
