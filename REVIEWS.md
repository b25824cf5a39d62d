# Reviews

## 2027-01-07, after `--cap` was added
I found no wrong answer and no crash. There's one minor bug, in the running time.

### Bug: evenly spread wells under tight clay take two or three times the stated longest time
The input is what this Python prints: 120 × 120 cells of uniform ground, one aquifer and 4,500 wells.

    import json
    clay = dict(thickness_m=30, conductivity_m_per_day=1e-6, specific_storage_per_m=0.001)
    cells = [(r, c) for r in range(2, 121) for c in range(1, 121) if (r + c) % 3 == 0]
    print(json.dumps(dict(
        cell_size_m=250, map=["~ " * 120] + ["A " * 120] * 119, water_table_m=0,
        districts=[dict(code="A", name="A", limit_mm=300)],
        aquifers=[dict(name="a", transmissivity_m2_per_day=200, coast_level_m=0, clay_above=clay)],
        wells=[dict(name=f"{r} {c}", row=r, column=c, aquifer="a",
                    requested_m3_per_day=2000, minimum_m3_per_day=0) for r, c in cells[:4500]])))

It should take no more than about 30 s, which README.md gives as the most for uniform ground of
this size. On four idle cores it took 67 s and 97 s, and 146 s with `--share A=0`. README.md's
10 s size took 10 to 14 s there. With wells at random places and random requests it took 51 s, and
200 × 200 cells with about 5,000 evenly spread wells took 128 s. Each plan was within 0.1% of its bound.

### For the owner to decide
These are as README.md or NOTES.md says, except the last, which neither mentions.
- **Should a cap below a protected minimum be refused?** The Jakarta example with `--cap 999` exits
  with 2, because two wells have minimums of 1,000. So one large minimum rules out every lower cap.
- **Should the supply without shares show its gap?** With 100 drawn wells on the Jakarta map and
  limits of 1 mm, `--share C=0.1` supplied 293 m3/day, and the plan without shares 292. Shares then
  seem to add water, and the report doesn't say that the 292 may be up to 5 short. `--cap 10` also
  gave 293. This happened in 3 of 150 such scenarios, by 1 m3/day each time.
- **Should a district be allowed the name `-`, or a comma in its name?** With Coast renamed `-` in
  strip.json, Mill gets 150 of 400 and shows `-`, as a well that isn't cut does. `--json` is clear.

The ticket for `--share` settled these, and they still hold:
- Nothing warns of an aquifer that runs dry. strip.json, with a specific storage of 0.000001 and
  Farm requesting 500,000, gets a plan with a level of -9,235 m.
- Two identical wells got 400 and 0, by their order in the file.
- With no minimums, `--limit N=0` stops every well in the Jakarta example.
- The gap can be large for tiny allowances. With 100 wells and limits of 0.1 mm, a supply of 22 had
  a bound of 28.

### What I tried
- About 5,700 small scenarios with `--cap`, `--share` and `--limit` mixed in any order, against a
  separate model in exact fractions that tries every plan. Levels, settlement, supply, bound, `max`,
  constraining districts, the cap's figures and refusals all agreed.
- The Jakarta example at 71 caps, with and without shares, against the same requests edited by hand.
- 3,000 scenarios of up to 1,600 cells and wells, with many ties, wells in clusters and lattices,
  requests up to 1,000,000,000 and limits from 0 to 1,000,000. None failed or took over 15 s, and no
  gap was more than a cubic meter for each well that was cut.
- About 30 timed runs at 120 × 120 and 200 × 200 cells, in uniform ground.
- The edges and odd spellings of each option, repeated options, and codes such as `max` and `a=b`.
- A file cut short at every byte, doubled, nested, or reached by a link or a pipe; repeated keys; odd
  names and encodings; the program's own output as its input; and a full or closed output.
