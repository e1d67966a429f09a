# Reviews

## 2027-01-09, at 9a2aff7

I read the code and the claims, and drove the released site in Chromium. I tried about 90 odd calls
through carries, conversions, splits, joins and rewrites, 27 odd defaults, and field names such as
`__proto__`. I also tried editing repaired articles, double clicks, two tabs, starting over and
undoing it, a save over 5 MB (which warns), a 1 MB article, 500 calls in one article, and 1,200
articles. I found no bug in defaults, and no answer that breaks a claim.

### Bugs, worst first

Old is the retiring template, New is the kept one, and `depth` is converted to a bare number of
meters for `depth_m`.

**1. A repair moves to another call that has the same text, and the article can be Ready with the
wrong figure.**

    == Upper ==
    {{Old|depth=see text}}
    == Lower ==
    {{Old|depth=see text}}

- Input: under Repair, place `5` for the first value and `90` for the second. Then, under Paste,
  edit the article and delete the Upper section.
- Right: Lower has `depth_m=90`, or at worst is listed again. README.md says "A repair stays with
  its call when others come, go or move."
- Seen: Lower has `{{New|depth_m=5}}`, and is Ready. If the edit instead adds `{{Old|depth=1 m}}` at
  the top, Upper gets Lower's `90`, and Lower is listed.

**2. A table in a value stops a valid call, or changes the text outside it.** `{{{!}}` and `{{!}}}`
are the wiki's usual way to open and close a table in a value. They're `{` before the template
`{{!}}`, and `}` after it. Here `type` is carried and `map` is dropped.

    {{Old|type=Tarn|map={{{!}}
    {{!}} a
    {{!}}}
    }}

- Right: a new call with `type = Tarn`, since the call is closed and nothing clashes.
- Seen: the article is stopped, with "A call is unclosed, nested or broken", and Repair has no value
  to place or drop.

It's worse in the rarer case of a call inside another template, closed on the table's last line:

    {{Outer|box={{Old|type=Tarn|map={{{!}}
    {{!}} a
    {{!}}}}}|depth=5 m}} text

- Right: `|depth=5 m}} text` stays, since it's Outer's. SPEC.md says "Text outside the template call
  stays exactly as it was."
- Seen: the article is Ready with the text below. Outer has lost its field and is never closed.

      {{Outer|box={{New
      | type    = Tarn
      | depth_m = 5
      }} text

**3. Opening many files takes minutes, and can't be undone.**

- Input: on Paste, choose 1,200 files of 3.5 KB at once, each one article. That's 4.3 MB, which fits
  the save.
- Right: a second or so. The same articles in one file, with `<!-- article: … -->` lines, take 0.5 s.
- Seen: 245 s. It took 9 s for 200 files, 30 s for 400 and 97 s for 800.
- README.md also says "Every change can be undone." After 150 files were opened at once, Undo ran
  out at 100 clicks with 50 of them still there, and no earlier change could be reached.

**4. An article is skipped as "already here" when only another title has its text.**

    <!-- article: Mud Lake (Ontario) -->
    {{Old|name=Mud Lake}}
    <!-- article: Mud Lake -->
    {{Old|name=Mud Lake}}

- Right: two articles, as there are if they're pasted in the other order. They're different pages.
- Seen: "Added 1 article. Skipped 1 already here." Mud Lake is never converted.

**5. Typing can't be undone after another tab's change.**

- Input: type in the kept template's field list, give a default in a second tab, and then clear that
  list in the first.
- Right: Undo brings the list back, since clearing it came after the other tab's change.
- Seen: Undo is disabled, and the empty list is saved.

### For the owner to decide

Each of these was seen, may be deliberate, and could hurt. README.md doesn't name the first four.

- **A separator's spaces are optional.** A split at ` - ` cuts `Baden-Württemberg`, and one at ` / `
  makes `N/A` into `region=N` and `country=A`. Both are Ready.
- **A newer export doesn't replace an older one.** The old text of Bled keeps the known title, and
  the new text becomes "Bled (2)", guessed. So a bot would save the old text over later edits.
- **Placing a join's part as offered stops the article.** A join that needs town, region and country
  lists both values of `{{Old|town=Bled|country=Slovenia}}`. "Place…" offers `Bled, Slovenia` for
  the town, and that then clashes with the country's own `Slovenia`.
- **Typing in a field list is one step to undo, even across visits to other screens.** Paste a list,
  look at Pair, come back and clear it. Undo goes to before the paste, so the pasted list is gone.
- **A default can contradict the article.** With `type` dropped, `{{Old|type=Reservoir}}` is Ready as
  `{{New|type=Lake}}`. README.md's open question only asks about a value that's listed.
- **A repair outlives a change of subject.** Place `5` for the depth in
  `{{Old|name=Upper|depth=see text}}`, and edit the name to Lower. Lower is Ready with `depth_m=5`.
- **A rate is converted as an area.** The proposal for `density_km2=100` writes `density_sqmi=38.6`,
  where 259 is right.
- **Ready articles can still use the retiring template,** in a `<ref>` or as `{{msg:Old}}`, and the
  page doesn't point those out.
- **These are Ready too.** `46,14` and `Slovenia, Bled` split at the comma. `|see page?id=` vanishes
  unlisted. With `type` dropped, `{{Old|name=A<noinclude>|type=x</noinclude>}}` leaves `<noinclude>`
  open. A rewrite may leave out a `{{fact}}`, though it reports the change.

## 2027-01-09, at 2365e8c

A second review of the same code, which looks where the first didn't. I drove the released site in
Chromium, and tried odd marker lines, exports and field lists, units in fields' names, forms left
open while another tab makes a change, and two tabs over a full save. These showed nothing new:

- 64,000 random calls with plain carries, against a model of MediaWiki's rules for braces that I
  wrote from memory. Each Ready article had the same values and outside text. The only sound calls
  that were stopped had a `{` just before a template, as in bug 2 above.
- 18,000 random calls through random splits, joins, conversions and rewrites. Nothing crashed, and
  no Ready article lost a footnote.
- 3,475 random clicks and entries, with 536 of the changes undone and redone.
- Repairs in a sorted, paged or searched table, and the end of a long list under Collect.
- Templates of 400 fields with 1,250 articles, where an approval takes 2 s and a reload 4 s, and an
  export of 5,000 pages, which opens in under a second.

### Bugs, worst first

The numbers go on from the first review's, whose five bugs are still open.

**6. Wikitext on a marker's line is lost if that line ends with a comment.**

    <!-- article: Ness -->
    {{Old|name=Ness}}
    <!-- article: Bled --> {{Old|name=Bled}} <!-- check -->

- Input: paste this under "Paste articles".
- Right: Bled's call is converted or listed, or the paste is refused. The marker ends at its own
  `-->`, and SPEC.md says "No filled-in value disappears silently."
- Seen: "Added 1 article." Bled is nowhere, not even in Ness's text, and nothing says it was skipped.

If more text follows, the article is added without its call, as "Uses neither template". Its title
is `Bled --> {{Old|name=Bled}} <!-- check`, and counts as known. Likewise, an article under
`<!-- article: Bled --><!-- Use British English -->` loses that second comment, and is Ready in the
JSON as `Bled --><!-- Use British English`, with `"title_guessed": false`.

**7. A value is placed in a different call if another tab adds one while "Place…" is open.**

- Input: an article has just `{{Old|name=Lower|depth=see text}}`, and `name` is carried. Open
  "Place…" for its depth, choose `depth_m` and type `90`. In a second tab, edit the article and put
  `{{Old|name=Upper|depth=see text}}` above that call. Then click "Place it" in the first.
- Right: Lower gets `depth_m=90`, or the form says that the article has changed. README.md says "A
  repair stays with its call when others come, go or move." Unlike in bug 1, the two calls differ.
- Seen: `{{New|name=Upper|depth_m=90}}` and `{{New|name=Lower}}`, with no warning. Lower's depth is
  still listed, and Upper's isn't.

### For the owner to decide

Each of these was seen, may be deliberate, and could hurt.

- **"Approve with no losses" carries a figure into a field for another unit.** `max_volume_gl=5`
  becomes `max_volume_ml=5`, and `residence_time_yr=3` becomes `residence_time_day=3`. Both are
  marked "Nothing lost", and the article is Ready. So is `area_ac=40` as `area=40`. README.md warns
  that a name can mislead a proposal, but it also says that a field with a unit that the page can't
  convert "is only proposed for a field with the same". That only holds for some units.
- **A marker that shares its line joins two articles under the first one's known title.** A page's
  wikitext has no final line break, so `{{Old|name=Ness}}<!-- article: Bled -->` is an easy slip.
  Ness is then Ready with all of Bled in it, which a bot would save. `<!-- Article: Bled -->` does
  the same.
- **A comment that looks like a marker cuts an article short.** Paste one article, type its title,
  and have `<!-- article: needs a map -->` on a line of it. The part above is Ready under the known
  title, so a bot would delete the rest. A marker inside `<pre>` cuts it too. The page also writes
  such a line itself, for `|article=<!-- main page -->` in a call on several lines.
- **Dropping a value can break a footnote elsewhere.** With `owner` dropped,
  `{{Old|name=A|owner=B<ref name=s>Smith 2001</ref>}} Deep.<ref name=s/>` is Ready, and the source
  for "Deep" is gone.
- **An export that's copied from the browser's window is taken for one article.** Chromium's copy
  starts with "This XML file does not appear to have any style information". The result is Ready,
  with all of the XML as its text and a guessed title.
- **An export's timestamps are ignored.** If it lists a page's revisions newest first, the oldest
  is converted, under the known title.
- **A template in a field list overrides the typed name.** With the name `New` and the list
  `{{tlx|New|name=|type=}}`, articles are Ready as `{{tlx|name=A}}`. The page's heading does show
  that name. A blank call below `== Usage ==` is read as a single field.
