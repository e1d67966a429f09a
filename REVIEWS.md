# Reviews

## 2027-01-09, at 9a2aff7

I read the code and the claims, and drove the released site in Chromium. I tried about 90 odd calls
through carries, conversions, splits, joins and rewrites, 27 odd defaults, and field names such as
`__proto__`. I also tried editing repaired articles, double clicks, two tabs, starting over and
undoing it, a save over 5 MB (which warns), a 1 MB article, 500 calls in one article, and 1,200
articles. I found no bug in defaults, and no answer that breaks a claim.

### Bugs, worst first

Old is the retiring template, New is the kept one, and `depth` is converted to a bare number of
meters for `depth_m`.

**1. A repair moves to another call that has the same text, and the article can be Ready with the
wrong figure.**

    == Upper ==
    {{Old|depth=see text}}
    == Lower ==
    {{Old|depth=see text}}

- Input: under Repair, place `5` for the first value and `90` for the second. Then, under Paste,
  edit the article and delete the Upper section.
- Right: Lower has `depth_m=90`, or at worst is listed again. README.md says "A repair stays with
  its call when others come, go or move."
- Seen: Lower has `{{New|depth_m=5}}`, and is Ready. If the edit instead adds `{{Old|depth=1 m}}` at
  the top, Upper gets Lower's `90`, and Lower is listed.

**2. A table in a value stops a valid call, or changes the text outside it.** `{{{!}}` and `{{!}}}`
are the wiki's usual way to open and close a table in a value. They're `{` before the template
`{{!}}`, and `}` after it. Here `type` is carried and `map` is dropped.

    {{Old|type=Tarn|map={{{!}}
    {{!}} a
    {{!}}}
    }}

- Right: a new call with `type = Tarn`, since the call is closed and nothing clashes.
- Seen: the article is stopped, with "A call is unclosed, nested or broken", and Repair has no value
  to place or drop.

It's worse in the rarer case of a call inside another template, closed on the table's last line:

    {{Outer|box={{Old|type=Tarn|map={{{!}}
    {{!}} a
    {{!}}}}}|depth=5 m}} text

- Right: `|depth=5 m}} text` stays, since it's Outer's. SPEC.md says "Text outside the template call
  stays exactly as it was."
- Seen: the article is Ready with the text below. Outer has lost its field and is never closed.

      {{Outer|box={{New
      | type    = Tarn
      | depth_m = 5
      }} text

**3. Opening many files takes minutes, and can't be undone.**

- Input: on Paste, choose 1,200 files of 3.5 KB at once, each one article. That's 4.3 MB, which fits
  the save.
- Right: a second or so. The same articles in one file, with `<!-- article: … -->` lines, take 0.5 s.
- Seen: 245 s. It took 9 s for 200 files, 30 s for 400 and 97 s for 800.
- README.md also says "Every change can be undone." After 150 files were opened at once, Undo ran
  out at 100 clicks with 50 of them still there, and no earlier change could be reached.

**4. An article is skipped as "already here" when only another title has its text.**

    <!-- article: Mud Lake (Ontario) -->
    {{Old|name=Mud Lake}}
    <!-- article: Mud Lake -->
    {{Old|name=Mud Lake}}

- Right: two articles, as there are if they're pasted in the other order. They're different pages.
- Seen: "Added 1 article. Skipped 1 already here." Mud Lake is never converted.

**5. Typing can't be undone after another tab's change.**

- Input: type in the kept template's field list, give a default in a second tab, and then clear that
  list in the first.
- Right: Undo brings the list back, since clearing it came after the other tab's change.
- Seen: Undo is disabled, and the empty list is saved.

### For the owner to decide

Each of these was seen, may be deliberate, and could hurt. README.md doesn't name the first four.

- **A separator's spaces are optional.** A split at ` - ` cuts `Baden-Württemberg`, and one at ` / `
  makes `N/A` into `region=N` and `country=A`. Both are Ready.
- **A newer export doesn't replace an older one.** The old text of Bled keeps the known title, and
  the new text becomes "Bled (2)", guessed. So a bot would save the old text over later edits.
- **Placing a join's part as offered stops the article.** A join that needs town, region and country
  lists both values of `{{Old|town=Bled|country=Slovenia}}`. "Place…" offers `Bled, Slovenia` for
  the town, and that then clashes with the country's own `Slovenia`.
- **Typing in a field list is one step to undo, even across visits to other screens.** Paste a list,
  look at Pair, come back and clear it. Undo goes to before the paste, so the pasted list is gone.
- **A default can contradict the article.** With `type` dropped, `{{Old|type=Reservoir}}` is Ready as
  `{{New|type=Lake}}`. README.md's open question only asks about a value that's listed.
- **A repair outlives a change of subject.** Place `5` for the depth in
  `{{Old|name=Upper|depth=see text}}`, and edit the name to Lower. Lower is Ready with `depth_m=5`.
- **A rate is converted as an area.** The proposal for `density_km2=100` writes `density_sqmi=38.6`,
  where 259 is right.
- **Ready articles can still use the retiring template,** in a `<ref>` or as `{{msg:Old}}`, and the
  page doesn't point those out.
- **These are Ready too.** `46,14` and `Slovenia, Bled` split at the comma. `|see page?id=` vanishes
  unlisted. With `type` dropped, `{{Old|name=A<noinclude>|type=x</noinclude>}}` leaves `<noinclude>`
  open. A rewrite may leave out a `{{fact}}`, though it reports the change.
