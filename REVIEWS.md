# Reviews

## 2027-01-07, after `--cap` was added
I found no wrong answer and no crash. There's one minor bug, in the running time.

### Bug: evenly spread wells under tight clay take two or three times the stated longest time
The input is what this Python prints: 120 × 120 cells of uniform ground, one aquifer and 4,500 wells.

    import json
    clay = dict(thickness_m=30, conductivity_m_per_day=1e-6, specific_storage_per_m=0.001)
    cells = [(r, c) for r in range(2, 121) for c in range(1, 121) if (r + c) % 3 == 0]
    print(json.dumps(dict(
        cell_size_m=250, map=["~ " * 120] + ["A " * 120] * 119, water_table_m=0,
        districts=[dict(code="A", name="A", limit_mm=300)],
        aquifers=[dict(name="a", transmissivity_m2_per_day=200, coast_level_m=0, clay_above=clay)],
        wells=[dict(name=f"{r} {c}", row=r, column=c, aquifer="a",
                    requested_m3_per_day=2000, minimum_m3_per_day=0) for r, c in cells[:4500]])))

It should take no more than about 30 s, which README.md gives as the most for uniform ground of
this size. On four idle cores it took 67 s and 97 s, and 146 s with `--share A=0`. README.md's
10 s size took 10 to 14 s there. With wells at random places and random requests it took 51 s, and
200 × 200 cells with about 5,000 evenly spread wells took 128 s. Each plan was within 0.1% of its bound.

### For the owner to decide
These are as README.md or NOTES.md says, except the last, which neither mentions.
- **Should a cap below a protected minimum be refused?** The Jakarta example with `--cap 999` exits
  with 2, because two wells have minimums of 1,000. So one large minimum rules out every lower cap.
- **Should the supply without shares show its gap?** With 100 drawn wells on the Jakarta map and
  limits of 1 mm, `--share C=0.1` supplied 293 m3/day, and the plan without shares 292. Shares then
  seem to add water, and the report doesn't say that the 292 may be up to 5 short. `--cap 10` also
  gave 293. This happened in 3 of 150 such scenarios, by 1 m3/day each time.
- **Should a district be allowed the name `-`, or a comma in its name?** With Coast renamed `-` in
  strip.json, Mill gets 150 of 400 and shows `-`, as a well that isn't cut does. `--json` is clear.

The ticket for `--share` settled these, and they still hold:
- Nothing warns of an aquifer that runs dry. strip.json, with a specific storage of 0.000001 and
  Farm requesting 500,000, gets a plan with a level of -9,235 m.
- Two identical wells got 400 and 0, by their order in the file.
- With no minimums, `--limit N=0` stops every well in the Jakarta example.
- The gap can be large for tiny allowances. With 100 wells and limits of 0.1 mm, a supply of 22 had
  a bound of 28.

### What I tried
- About 5,700 small scenarios with `--cap`, `--share` and `--limit` mixed in any order, against a
  separate model in exact fractions that tries every plan. Levels, settlement, supply, bound, `max`,
  constraining districts, the cap's figures and refusals all agreed.
- The Jakarta example at 71 caps, with and without shares, against the same requests edited by hand.
- 3,000 scenarios of up to 1,600 cells and wells, with many ties, wells in clusters and lattices,
  requests up to 1,000,000,000 and limits from 0 to 1,000,000. None failed or took over 15 s, and no
  gap was more than a cubic meter for each well that was cut.
- About 30 timed runs at 120 × 120 and 200 × 200 cells, in uniform ground.
- The edges and odd spellings of each option, repeated options, and codes such as `max` and `a=b`.
- A file cut short at every byte, doubled, nested, or reached by a link or a pipe; repeated keys; odd
  names and encodings; the program's own output as its input; and a full or closed output.

## 2027-01-07, a second look at the same program
I found no crash, and no plan that breaks a limit. There are two bugs in the running time, and one
wrong answer, which takes extreme ground. The times are on four idle cores, where README.md's 10 s
size took 7 s.

### Bug 1: a well in every cell of uniform ground takes 13 minutes
That's how a researcher might enter household pumping that's known only as a total for an area.

    import json
    clay = dict(thickness_m=30, conductivity_m_per_day=2e-4, specific_storage_per_m=0.001)
    print(json.dumps(dict(
        cell_size_m=250, map=["~ " * 120] + ["A " * 120] * 119, water_table_m=0,
        districts=[dict(code="A", name="A", limit_mm=300)],
        aquifers=[dict(name="a", transmissivity_m2_per_day=200, coast_level_m=0, clay_above=clay)],
        wells=[dict(name=f"{r} {c}", row=r, column=c, aquifer="a", requested_m3_per_day=100,
                    minimum_m3_per_day=0) for r in range(2, 121) for c in range(1, 121)])))

A user would expect a few minutes at most. Its cells times its 14,280 wells are about those of
README.md's one-minute size, and README.md has uniform ground taking three times as long. It took
774 s and 3.3 GB, in one run, and then gave a plan within 1% of its bound. It took 21 s with the
clay's thickness drawn from 20 to 40 m, and 27 s with every third well. This may be the last review's
bug, but it's much worse here, and needs no tight clay.

### Bug 2: one more row of open sea makes a long coast take 30 times as long
This prints 20 × 720 cells of land, 3 aquifers and 4,500 wells, which is as much as README.md's 10 s size.

    import json
    sea = 700
    clay = dict(thickness_m=30, conductivity_m_per_day=2e-4, specific_storage_per_m=0.001)
    print(json.dumps(dict(
        cell_size_m=250, map=["~ " * 720] * sea + ["A " * 720] * 20, water_table_m=0,
        districts=[dict(code="A", name="A", limit_mm=300)],
        aquifers=[dict(name=n, transmissivity_m2_per_day=200, coast_level_m=0, clay_above=clay)
                  for n in "abc"],
        wells=[dict(name=str(i), row=sea + 1 + i % 20, column=1 + i * 4 // 25, aquifer="c",
                    requested_m3_per_day=20, minimum_m3_per_day=0) for i in range(4500)])))

It should take about as long as with `sea = 699`, since README.md says that the open sea isn't used.
That took 1.8 s and 0.7 GB. With 700, which makes the map square, it took 57 s and 59 s, and 1.5 GB,
for the same allowances.

### Bug 3 (minor): a minimum that exactly reaches a limit can be refused

    {"cell_size_m": 10, "map": ["A"], "water_table_m": 0,
     "districts": [{"code": "A", "name": "A", "limit_mm": 6125}],
     "aquifers": [{"name": "a", "transmissivity_m2_per_day": 100, "coast_level_m": 0, "clay_above":
       {"thickness_m": 35, "conductivity_m_per_day": 0.001, "specific_storage_per_m": 0.001}}],
     "wells": [{"name": "w", "row": 1, "column": 1, "aquifer": "a",
       "requested_m3_per_day": 1, "minimum_m3_per_day": 1}]}

The well should get 1. The drawdown is 35 / (0.001 × 10 × 10) = 350 m, so the ground sinks
0.001 × 35 × 350 / 2 = 6.125 m, and NOTES.md says that sinking may reach a limit exactly. The program
exits with 1, and gives the sinking as 6125.001. With a minimum of 0, it allows 0 and says "No plan
supplies more." This happened in 539 of 8,112 exact ties, but only where one m3/day from each well
sinks the ground by 300 mm or more, so a real study is unlikely to meet it.

### For the owner to decide
- **Should users be told that the allowances depend on the cell size?** A limit holds for a cell as a
  whole, and the ground near a well sinks more. I split each cell of the Jakarta example into 3 × 3,
  5 × 5 and 9 × 9, with the same ground and each well in the middle. The supply fell from 33,919 to
  30,098, 28,189 and 26,117. On the finest map, the example's own plan breaks all five limits, and
  sinks South by 410 mm against 250. README.md's "The model" doesn't mention this, and NOTES.md's
  rule 2 says "no spot".
- **Should a sea with no transmissivity get a warning?** A grid that covers only the land may have 0
  in the sea, which seals off the coast, as README.md implies. The Jakarta example then supplies 13,719.
- **Should a scenario with no clay get a warning?** With one aquifer and no `clay_above`, nothing can
  sink, so every request is granted even under a limit of 0.
- A no-data marker of -9999 in a coast level that's used is taken as a level. Wells then show levels
  such as -5,740 m, though no allowance changes. A level just below zero prints as `-0.00`.

### What I tried
- About 2,000 scenarios of patchy ground, with properties that vary a millionfold, lakes and holes, up
  to 8 aquifers and 20 districts, and limits at or near the minimums' sinking. None failed or took over
  10 s, and no gap was more than a cubic meter for each well that was cut.
- About 800 more, each also with the map turned and the wells and districts reversed. The supplies
  were within each other's bounds, `max` was the same, and the printed map matched the JSON. For 537,
  a separate solver with 50 digits agreed on every level and settlement, and found no limit broken.
- Every field of a scenario left out, or replaced by each of 27 odd values.
- 100,000 wells, no wells, 9 aquifers, a district for each of 3,540 cells, a map of 3 × 5,000, and 30
  kinds of ground with a well in every cell.
- `--share max` with 4,500 wells on one core and on four, which printed the same bytes.
