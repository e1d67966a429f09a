# Fact Box Merge

An encyclopedia has two templates for the same thing, and its editors have agreed to keep one. This
page moves articles from the *retiring* template to the *kept* one. It studies how articles fill in
both, proposes which fields go together, and tries each pairing on every sample article before
anyone approves it. It reads MediaWiki's wikitext, runs wholly in the browser, and has four screens:

1. On **Paste**, you give it both field lists and some articles, as text, as files or as a
   Special:Export file. Articles that already use the kept template show what its values look like.
2. On **Pair**, a board has a line for each pairing and a column for each article. A pairing carries
   a value over, converts its unit, splits it or joins it with others, and can first rewrite the
   values that look alike. You approve it, change it, drop the field or leave it for repair. You can
   also give a kept field a default.
3. On **Repair**, you place or drop each value that doesn't fit, rewrite all the values like it, or
   copy the list for a talk page.
4. On **Collect**, you take each new call or whole article, or download them all as JSON for a bot.

## Starting it

The page is written in Stet, whose pages are experimental. Run these from the project's folder:

    stet run --watch    # serves the page at http://127.0.0.1:8080, and needs Node 22.15 or later
    stet test           # runs the tests, some of which need Chromium
    stet prove          # proves the claims
    stet release        # writes the site to site/dist

## A small merge

The page opens on an example about lakes, whose figures are only illustrative. Press **Start your
own merge**, which takes you to Paste. Under "The retiring template", paste this into "Fields":

```wikitext
{{Infobox lake|name=|depth_ft=|location=|color=}}
```

Under "The kept template", paste this into "Fields":

```wikitext
{{Infobox water|name=|depth_m=|region=|country=}}
```

Press **Paste articles**, put this into "Wikitext", and press **Save**. The comment is its title.

```wikitext
<!-- article: Lake Bled -->
{{Infobox lake
| name     = Lake Bled
| depth_ft = 100<ref>Survey</ref>
| location = Upper Carniola, Slovenia
| color    = blue
}}
'''Lake Bled''' lies in the Julian Alps.
```

1. Press **See the pairings**. The page proposes three, and finds no kept field for `color`.
2. Press **Approve 1 with no losses**, which carries `name` over.
3. The page shows "No kept field looks like color". Press **Leave for repair**.
4. It now shows "Convert depth_ft to m for depth_m", with a trial below. Press **Approve**.
5. It now shows "Split location into region and country". Press **Approve** again.
6. Press **Go on to the repairs**. The list has `color = blue`, so press **Drop** in its row.
7. Press **Collect**, where Lake Bled is Ready, and then **Copy the article**. You get this:

```wikitext
{{Infobox water
| name    = Lake Bled
| depth_m = 30.5<ref>Survey</ref>
| region  = Upper Carniola
| country = Slovenia
}}
'''Lake Bled''' lies in the Julian Alps.
```

## The rules

A *call* is one use of a template in an article. A value is *headed for* the kept fields that its
pairing names, or that an editor placed it in. These rules hold apart from the [limits](#limits),
and the first three matter most.

**No filled-in value disappears silently.** It's carried over, dropped because an editor said so, or
listed for repair. A listed value is left out of the new call, and the page says so beside that
call.

**Two different values headed for one field stop that article.** It then gets no new text at all.

**Text outside the template call stays exactly as it was.**

### Pasting

**All of an accepted paste, apart from its markers and blank articles, is added or is reported as
skipped.** A marker is a line such as `<!-- article: Loch Ness -->`, with any spaces at its ends.

- Wherever `<!--` is followed by `article:`, in any case and after any spaces or line breaks, its
  line has to be just one marker, spelled that way and with no other `<!--` or `-->`.
- Otherwise nothing of that paste or file is added. The page gives the first such line's number and
  any file's name, and a paste stays in its form. Other files that are opened with it are added.
- Exports, and edits of an article, aren't checked for markers.
- Of an export, only each page's title and last revision are read. One that's cut short gives just
  its whole pages, with a warning.
- A file's byte order mark isn't counted as part of its text. Editing an article on the page keeps
  the line endings before and after the edit. A browser turns those of a paste into line feeds.
- In a field list, the spaces of any kind and the direction marks around a name aren't part of it.

### Titles

**A guessed title is never handed over as a known one.** Each article in the JSON has
`"title_guessed"`, and a bot shouldn't save one for which that's true.

- A title is known if it came from an export or a marker, or was typed, and the page didn't add a
  number to it. Any other is guessed: one from bold words or a file's name, "Untitled", "Bled (2)",
  and each that was saved before the page kept track of this.
- Paste and Collect mark a guessed title, and each has a button to confirm it, which makes it known.
  The copied repair list puts ` (title guessed)` after it. It doesn't change its article's status.
- Changing a title counts as typing it. Editing only the text, or only the spaces around the title,
  leaves it as it was, and so does pasting the same article again.

### Reading and writing a call

- A call that's never closed, or is inside another call of the same template, stops its article. So
  does one whose name runs on into a brace, as in `{{Lake {{coord|1|2}}|…}}`, or that has a third
  brace at each end.
- Braces pair up as on the wiki, so `{{{!}}` and `{{!}}}`, which open and close a table, are each a
  lone brace beside a template. A call that's closed straight after its table, as in `{{!}}}}}`,
  takes the table's last brace for one of its own, and the one left over is outside text.
- Wikipedia's extension tags, such as `<nowiki>`, `<ref>` and `<ce>`, hide bars and braces, and so
  does `<includeonly>`. A call in one of those, or in a comment, counts as outside text.
- A value is filled in if it has anything besides comments and spaces.
- A value is listed if it would *spill* out of its field or swallow what follows, as one does that
  has a stray bar or `}}`, or leaves a link, a template, a comment or a tag such as `<ref>` open.
  The same goes for one that's placed by hand.
- A new call follows the kept template's order and leaves out empty fields, but keeps their
  comments.

### Approving, and clashes

- No pairing takes effect until it's approved. "Approve with no losses" takes only plain carries
  that some article tries, that leave no value out, and whose kept field no other proposal wants.
- A field whose name has a unit that the page knows but can't convert, such as `area_sq_ft` or
  `temp_f`, is only proposed for a field with the same. No split or join is proposed for a name with
  any unit that it knows.
- A value that doesn't fit its pairing, such as a range, is listed whole.
- Values are compared as they would be written. So 210 ft and 64 m agree in a field for meters, but
  64 and 64.0 clash.
- A listed value still counts as headed for its field, so "about 90 ft" beside 27 m stops the
  article. So does a paired field that's filled in twice with different values.

### Converting units

A converted figure has the fewest decimals that are within 1% and convert back to the original. A
bare number's unit comes from its field's name or from an editor, and is never guessed. A convert
template is listed if it has words or a note beside its figure, or asks for an unusual unit.

### Splits

**A split never leaves the two ends of a bracket, emphasis or tag, or the two halves of a number
such as 1,200, in different fields.**

- A separator doesn't count inside a wiki link, a template, a comment, parentheses, single square
  brackets, a table, bold or italics, inside a tag or an entity such as `&nbsp;`, or between a tag
  and its closing tag. Nor does a comma with a digit just before it and exactly three just after it.
- Nor does one count inside a bare web address. That runs from `http://` or `https://`, in either
  case, to the next space, square bracket, brace or tag, less any commas, points or semicolons at
  its end. A closing parenthesis that it didn't open ends it too, as does a template's own bar.
- An opener that's never closed hides nothing, and neither does a lone apostrophe.
- A separator that's a word, such as ` and `, or nothing but spaces, only counts just as it's typed.
- Any other that has a space at both ends only counts between spaces, of any kind, so ` - ` doesn't
  cut `Baden-Württemberg`. An entity such as `&nbsp;` isn't a space. The spaces around the remaining
  separators are optional.
- As separators, `<br>`, `<br/>` and `<br />` count as one another, in either case. A longer one,
  such as `,<br>`, only counts in its own spelling.
- A pairing whose own separator is a parenthesis, or a tag such as `<br>`, still splits there,
  unless that's inside something else.
- The separators that count decide the parts. If there are too few or too many, or a part is empty,
  the value is listed whole.
- What a pairing has before and after its parts can't be one end of something in a part. So `(A, B)`
  splits inside parentheses, and `(A), (B)` is listed.

### Joins

A join writes its separator as it's typed. It's listed for a missing part if "Every part has to be
filled in" is ticked, as it is on a new join's form. Otherwise it skips that part, unless it writes
a template.

**In a join into a template, no part ever lands in another part's place.** One that's missing or
empty is written as nothing, as in `{{coord|54|3||N}}`, and a space that this leaves at either end
of the value goes. The join is listed if a part leaves a tag open, which could hide the bar after
it, or ends with a table, whose last brace the template could take.

**A part is never mistaken for a template's option, nor an option for a part.** A template takes
all before an equals sign for a name. So a join is listed if it would write a part such as
`[https://a.example/?id=5 Map]` into an unnamed place in one, and `{{coord|46|display=title}}`
doesn't split.

### Footnotes

A footnote is a `<ref>` tag, or a call of `sfn`, `sfnp`, `efn`, `refn`, `r`, `rp`, `cn` or
`citation needed` under any spelling of that name, such as `{{Citation_needed}}`. No other template
is one, not even a redirect such as `{{fact}}`.

**Every footnote of a split, joined or converted value is in the new call exactly once, or is listed
with its value.**

- Footnotes that follow a converted value stay with it.
- In a split, footnotes that directly follow a separator, with no space between, go at the end of
  the part before it. Those that follow the whole value stay with its last part.
- When a join writes any part into a template, the footnotes that follow each part come after the
  whole joined value, in the parts' order, with any comments that are among them. A part that's
  nothing but a footnote then counts as not filled in. Other joins keep each footnote beside its
  part.

### Dropping a field

**A dropped field's value is listed instead if it defines a named `<ref>` that the article reuses
outside that value.** The reason names the first such footnote, and the drop's trial shows it too.
Dropping or placing that very value by hand settles it.

- A reuse is a `<ref>` tag with nothing in it, as in `<ref name=s/>` or `<ref name=s></ref>`. Quotes
  around a name don't matter, but its case does, and each `group` has its own names.
- A reuse counts even in another dropped value, or if the footnote is defined a second time. Neither
  a reuse nor a definition counts in a comment, or in a tag such as `<nowiki>`.

### Rewrites

A carry, conversion, split or join can have a list of rewrites, each with a "Looks like" and a
"Becomes", such as `$1 ft ($2 m)` and `$2 m`. They're approved, undone and saved with their pairing,
and stay when its kind is changed. Proposals have none.

- `$1` to `$9` are holes, `$$` is a dollar sign, and all else stands for itself, with case counting.
  The spaces at a box's ends aren't part of it.
- The form refuses an empty "Looks like", two holes side by side there, the same hole twice in a
  box, and a hole that only "Becomes" has.
- The footnotes and comments that end a value are set aside, and put back after. "Looks like" must
  match all the rest.
- A hole takes one character or more, and earlier holes take as little as they can. It never takes
  one end of a link, template, table, comment, entity, bracket, emphasis or tag pair and leaves the
  other. Those pair up as for a split, but a hole may lie inside one, or cut a number or a web
  address.
- Nor does a hole take half of a `[[`, or some of a run of apostrophes. So `[$1]` doesn't match
  `[[Bled]]`, and `''$1''` matches neither `'''Bled'''` nor `'''''Bled'''''`.
- Only the first rewrite that matches applies, once. Its result, less spaces at its ends, goes
  through the pairing as if the article had it, and clashes are judged on what would be written. An
  empty result drops the value.
- Comments alone count as empty, so an empty "Becomes" drops `unknown<!-- ask -->` with its comment.
  It lists `unknown<ref>A</ref>`, even in a carry.
- A listed value is shown as the article has it, and is headed for its field in those words.
- A join rewrites each part. A dropped part counts as not filled in, and if one part is listed, so
  are the others that weren't dropped. A rewritten part is listed if it would spill out of a field
  by itself, even though another part might close what it opens.
- A value that's placed or dropped by hand isn't rewritten, and neither is a field that's filled in
  twice with different values.
- A rewrite's count is of the values that it's the first to match, even those that are then listed
  or come out the same.

**A rewrite never loses or repeats a footnote.** The value is listed unless each of its footnotes,
even one inside a link or a template, is in the result word for word and just as often. A rewrite
may add a footnote that the value didn't have.

**No new text has a value changed or dropped by a rewrite unless its article reports that.** Each
article in the JSON has `"rewritten"`, with a `field`, `value` and `became` for each unlisted value
that a rewrite changed or dropped. It's empty for a stopped article, and Collect shows the same. The
board and the trial mark a changed value "Rewritten", and the trial shows what any unused hole took.

### Defaults

On Pair, an editor can give any kept field one default, such as `type = Lake`, and change or remove
it. Where none of a call's values is headed for that field, the new call gets the default, in the
kept template's order and laid out like its other fields. Defaults are undone and saved as pairings
are, and none is proposed.

- A default is written as typed, less spaces at its ends. It isn't converted or rewritten.
- The form refuses, saying why, one that's empty or only a comment, or that would spill out of its
  field. If a save that was edited by hand has such a one, it isn't written.
- Each of an article's calls is taken by itself. One that already uses the kept template gets none.
- A field whose value is dropped has nothing in it, and so gets its default. A default never clashes
  with a value, or stops an article.
- A default isn't written while its field is missing from the kept template's list. Pair still shows
  it, and says so.
- Pair shows each default with the number of articles whose new text gets it. Defaults aren't
  tallied as values.

**No default is written in a field for which a value of that call is headed,** whether that value is
carried or listed. For this rule alone, a listed value that's headed nowhere counts as headed for
the kept field of exactly its own name. Once it's dropped or placed elsewhere, the default is
written.

**No new text has a default unless its article reports that.** Each article in the JSON has
`"defaulted"`, with the names of the fields that got a default, once each, in the kept template's
order. It's empty for a stopped article, and Collect shows the same.

### Repairs by hand

- For a value that wasn't split, "Place…" offers the split's fields, with the value in the first
  alone.
- "Rewrite all like this…" opens the pairing's form with a new first rewrite. Both boxes hold the
  value, less its ending footnotes and comments, with a hole for each of its first nine numbers.
  It's offered for a clashing value too.
- Once it's saved, a repair stays with its call when others come, go or move, and when that call
  alone is edited. It lapses if its value changes, or if the same edit changes its call and another.

### Saving and undoing

The work is saved in the browser, and up to 100 changes can be undone. If another tab changes an
article while it's being edited, both versions are kept. If the saved merge can't be read, the page
opens on the example and says so, and the next change replaces that save.

## Limits

In most of these, the page can call an article Ready when an editor might not agree.

### Limits on pasting

- Text that's pasted after an export is left out, with no warning.
- A comment that looks just like a marker, such as `<!-- article: needs a map -->` on its own line,
  is one, even inside `<pre>`. It cuts its article short under a known title, so a bot would delete
  the rest. A new call has such a comment if the old one had `|article=<!-- … -->`.
- An article is skipped as already here if one with a longer title, such as "Mud Lake (Ontario)" for
  "Mud Lake", has the same text.
- A newer export doesn't replace an older one. The old text keeps the known title, and the new text
  gets a numbered one, so a bot would save the old text over later edits.
- An export's timestamps are ignored, and a page's last revision is taken for its newest. So if it
  lists the newest first, the oldest is converted.
- An export that's copied from a browser's window, with a line of the browser's own above its XML,
  is taken for one article.
- Opening hundreds of files at once can take minutes. One file with markers is quick.
- A template in a field list overrides the typed name, so with `{{tlx|New|…}}` there, the new calls
  are of `tlx`. A blank call below a heading such as `== Usage ==` is read as a single field.

### Limits on reading articles

- **Check what still uses the retiring template before you delete it.** The page doesn't point out a
  call that it counts as outside text, such as one inside `<ref>`, `<poem>` or `<includeonly>`. It
  also leaves one that's spelled as in `{{msg:Lake}}` or `{{Lake#x}}`, or with an entity or a tag in
  its name.
- All that comes before a part's first equals sign is a field's name, as on the wiki. So
  `|see page?id=` is an empty field, and its words leave the wikitext without being listed.
- The page is for the English Wikipedia's markup. A bar cuts a value inside `-{…}-`, `<noinclude>`
  or an extension tag that Wikipedia lacks, and the first half can be carried with that left open.
  So if `type` is dropped, `name=A<noinclude>|type=x</noinclude>` leaves `<noinclude>` unclosed.

### Limits on pairing

- A field's name, such as `depth_chains`, can mislead a proposal. A rate is converted as an area, so
  `density_km2=100` is proposed as `density_sqmi=38.6`, where 259 is right.
- A unit that the page doesn't know is passed over, so even "Approve with no losses" carries a
  figure unchanged from `max_volume_gl` to `max_volume_ml`, from years to days, or from `area_ac` to
  `area`.
- **No rule can tell whether a part really is a region or a country.** `Slovenia, Bled` splits as
  well as `Bled, Slovenia` does, and both are marked "Nothing lost", so read a split's trial before
  you approve it. A separator among digits counts too, unless it's a thousands comma, so `46,14`
  splits at a comma and `46.14` at a point.
- A rewrite may leave out a `{{fact}}`, which isn't a footnote, though it reports the change.
- A line break in a rewrite's box is a line feed once that box is edited, so it won't match a file's
  CRLF.
- **Dropping a field can still break a footnote that's reused in another way.** The page doesn't see
  `{{r|s}}`, `{{efn|name=s}}`, `{{refn|name=s}}`, `{{#tag:ref||name=s}}` or any other reuse that a
  template makes. Nor does it see `<ref follow=s>`, a reuse inside another `<ref>` or on another
  page, one that spells the name differently, as with an entity, or a footnote that a template
  defines.
- A default can contradict a dropped value. If `type` is dropped and its default is `Lake`, a call
  with `type=Reservoir` gets `type=Lake`.

### Limits on repairing

- A repair can end up on a call that it wasn't meant for, in three ways:
  - If an article has two calls with the same text, an edit such as deleting the first can move its
    repair to the other.
  - A repair outlives an edit that changes what its call is about. A depth that was placed for
    `name=Upper` stays when that's edited to `name=Lower`.
  - If another tab adds a call above while "Place…" is open, and that has the same listed value,
    what's placed goes to the new call.
- "Place…" offers the whole joined value for each part of a listed join. Placing one part as it's
  offered clashes with the other parts, and stops the article until they're dealt with too.

### Limits on saving and undoing

- The browser has room for about 5 MB.
- Each file that's opened is a step to undo, so opening over 100 can't be wholly undone.
- Typing in a field list is one step, even across visits to other screens. So if you paste a list,
  look at Pair and then clear the list, Undo goes back to before the paste.
- Another tab's change clears this tab's steps, and typing that goes on in the same field list after
  that can't be undone.

## What's proved

These hold for every article and every set of decisions, unless the page crashes or hangs. They're
about calls, footnotes, figures and rewrites as the page reads them, and the next section says
how much of that reading is only tested.

Some ask for *well-formed* wikitext, which markup.stet defines apart from the reader. That's words,
links and templates to any depth, comments, lower-case `<ref>` footnotes, external links, tags such
as `<br>`, and a table's `{{{!}}` or `{{!}}}` before a space, a line break or a word. It leaves out
other lone braces, `{{{parameters}}}`, a `<` that starts no tag, tags such as `<nowiki>`, and so a
value that ends with a table. A *plain* name has no markup in it, not even a comment.

- **Reading** always ends, never panics and loses no byte. Wherever the template's name follows two
  braces, outside all that looks like a comment or a tag such as `<nowiki>`, a call is found or the
  article is stopped. Each value that shows anything is read whole. A well-formed call ends at its
  own braces, is cut at just its own bars, and has each plainly named value read under that name.
- **Each value that's read is carried, dropped or listed.** It's only dropped by an editor's word or
  by a rewrite that leaves nothing of it. A dropped field's value that isn't repaired by hand is
  listed just when it's found to define a footnote that's reused outside it.
- **A value that's placed by hand** goes to just the chosen fields in just the chosen words, or is
  listed if those can't be written. Saving a repair changes no other, and one that's saved with its
  call's text only reaches a call that has that text.
- **Any other value is headed for just its pairing's fields,** after any rewrite. A carry doesn't
  change it, and a conversion keeps its footnotes. A split's parts have all of it in order, apart
  from spaces and the characters of the split's pattern in any spelling. A join has each part in
  order and its footnotes, apart from spaces at their ends. What a pairing makes is carried, unless
  the field is filled in twice with different values, the target is missing, a rewrite harmed a
  footnote or broke a join's part, or it can't be written, as a well-formed value always can.
- **A rewrite** has to match all of the text that it's tried on, and keeps the footnotes and
  comments that ended the value. It never touches a value that's repaired by hand or filled in twice
  with different values. If it changes or drops a value that isn't listed, the trial never says
  "Nothing lost", and the JSON reports that beside any new text.
- **A default** is written just where the kept template has its field, it can be written, and no
  value is headed for that field as the rule above counts them. A new call has nothing but carried
  values and defaults, and the JSON names just the fields that got one.
- **A clash stops its article, and a new text has only its calls replaced.** An article with no
  clash gets new text if its calls, carried values and defaults are well formed and plainly named,
  and no call is inside another or just after a third brace. That includes calls in comments.
- **The repair list** has each listed or clashing value and each stopped article. Each article that
  uses the retiring template is converted, and none with a listed value is Ready.
- **A paste** is cut into pages with no line lost but its markers. A title is only known if it came
  as a known one, was changed in an edit or was confirmed, and the JSON says which are guessed.
- **A merge** only goes ahead if no template's name has a bar, a brace, `[` or `<`. No retiring
  field is in two approved pairings, and "Approve with no losses" picks nothing but plain carries.
  Approving a pairing keeps all those that share no retiring field with it, and no rewrite outlasts
  its pairing. Changing a default changes no other, and no pairing.

Three things are checked on every conversion, and it's proved that none can be skipped. Each new
call is read back, by the page's own reader, and has to have just its carried values and defaults. A
converted figure has to be within 1% and to convert back. A rewritten value has to have each
footnote that's found in the original, word for word and just as often.

## What's only tested

Whole merges are compared with a plain model that has every kind of pairing, rewrites, defaults,
repairs and clashes. Tests are also all that checks the following.

- **Where a call that isn't well formed ends, and where it's cut into fields,** is tested on
  generated articles, but hasn't been compared with MediaWiki itself. So the page could stop a sound
  article, or take outside text for part of a call.
- **For any call,** they check which spellings mean the same name, a comment beside that name, and
  what follows a quoted opener such as `<nowiki><!--</nowiki>`. They check which values are empty or
  would spill, and a new call's order, layout, loose comments and tables.
- **For footnotes,** they check what counts as one, finding them and their names and reuses, and
  that each is written just once and in the right place.
- **For pairings,** they check reading a figure and its unit, the units' sizes, where a split cuts,
  and that ordinary values do convert and split. They check telling that a join writes a template,
  that the template reads each part in its place, and that a trial foretells what approving does.
- **For rewrites,** they check reading the boxes, which rewrite matches, what its holes take, what
  it makes and whether that's empty, and that a join's parts are all listed together.
- **For pastes and edits,** they check reading field lists and exports, refusing stray markers,
  where a title came from, and that each article is added with its own text. They check that an edit
  keeps its line endings and its repairs, and that an older build's repair goes by position.
- **For the page,** they check all that it shows, copies, downloads and saves, including the JSON's
  `"status"` and `"repairs"`, and what its forms pass on or refuse. They check the proposals, which
  are guesses and know only English names, and which ones "Approve with no losses" picks.

## The code

In site/src, session.stet has the state, and app.stet and views/ draw it. The guessing is in
proposals/ and the rules are in rules/, and neither has vars or views. These are the rules' modules:

| Job | Modules |
|-|-|
| Read and hold the editors' work | importing, templates, line_endings, merge, plan, fixes |
| Read wikitext | nesting, calls, footnotes, spans |
| Rewrite a value | rewrites, shapes, contexts, rewritten_values |
| Take it through its pairing | pairings, units, patterns, splits, separators, joins, fates |
| Account for a call, and write the new text | ledger, clashes, defaults, conversion |
| Report on it | report, trials, problems, placing, repair_list, handover |
| Define what the claims mean, and never run | markup, scanning, fidelity, accounting, proofs/ |

The three main rules are the first claims of `convert`, in conversion.stet. The other main claims
are on `read_article`, `account` and `defaults_for`. A rule is tested in the file that's named for
its subject, such as splits.tests, drops.tests or guessed_title.tests, and saves are tested in
session.tests. The setup that tests share is in rules/fixtures.tests and helpers.tests.

The page uses Stet's look, data tables, code and diff views, undo, uploads, icons, tabs, dialogs,
toasts, tooltips, shortcuts, MultiSelect and, for rewrites, sortable. The board isn't a data_table,
since its lines are single buttons that draw a wire and a row of marks. No box is a CodeField, since
none needs indenting or line numbers. A join's parts aren't sortable, since they're few and follow
the order in which they're picked. Pair doesn't use panes, since the board needs a fixed width, and
the two halves stack on a narrow screen.
