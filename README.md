# Fact Box Merge

An encyclopedia has two templates for the same thing, and its editors have agreed to keep one. This
page studies how articles fill in both, proposes which fields go together, and tries each pairing on
every sample article before anyone approves it. It reads MediaWiki's wikitext, runs wholly in the
browser, and opens on an example about lakes, whose figures are only illustrative.

1. **Paste** both field lists and some articles, as text, as files or as a Special:Export file.
   Articles that already use the kept template show what its values look like.
2. **Pair.** The board has a line for each pairing and a column for each article. A pairing carries
   a value over, converts its unit, splits it or joins it with others, and can first rewrite the
   values that look alike. Approve it, change it, drop the field or leave it for repair. Nothing
   takes effect until it's approved. "Approve with no losses" takes only plain carries that some
   article tries, that leave no value out, and whose kept field no other proposal wants. A kept
   field can also be given a default.
3. **Repair** what doesn't fit, by placing or dropping each value or rewriting all like it, or copy
   the list for a talk page.
4. **Collect** each new call or whole article, or download them all as JSON.

Up to 100 changes can be undone, within the limits below. The work is saved in the browser, which
has room for about 5 MB. If another tab changes an article while it's being edited, both versions
are kept. If the saved merge can't be read, the page opens on the example and says so, and the next
change replaces that save.

    stet run --watch    # serves the page, and needs Node 22.15 or later
    stet test           # some of the page tests need Chromium
    stet prove
    stet release        # writes the site to site/dist

It's written in Stet, whose pages are experimental.

## Limits

In most of these, the page can call an article Ready when an editor might not agree. REVIEWS.md has
their inputs.

**Reading articles**

- **Check what still uses the retiring template before you delete it.** A call inside `<ref>`,
  `<poem>` or `<includeonly>` is outside text, and is left as it is. So is one that's spelled as in
  `{{msg:Lake}}` or `{{Lake#x}}`, or with an entity or a tag in its name.
- `|see page?id=` is an empty field, as on the wiki, so its words leave the wikitext unlisted.
- The page is for the English Wikipedia's markup. A bar cuts a value inside `-{…}-`, `<noinclude>`
  or an extension tag that Wikipedia lacks, and the first half can be carried with that left open.

**Pasting**

- A comment that looks just like a marker is one, even inside `<pre>`, and cuts its article short
  under a known title. A new call has such a comment if the old one had `|article=<!-- … -->`.
- An article is skipped as already here if one with a longer title, such as "Mud Lake (Ontario)" for
  "Mud Lake", has the same text.
- A newer export doesn't replace an older one. The old text keeps the known title, and the new text
  gets a numbered one.
- An export's timestamps are ignored, and a page's last revision is taken for its newest.
- An export that's copied from a browser's window, with a line above its XML, is taken for one
  article.
- Opening hundreds of files at once can take minutes. One file with markers is quick.
- A template in a field list, such as `{{tlx|New|…}}`, overrides the typed name. A blank call below
  a heading such as `== Usage ==` is read as a single field.

**Pairing**

- A field's name, such as `depth_chains`, can mislead a proposal. A rate such as `density_km2` is
  converted as an area.
- A unit that the page doesn't know is passed over, so even "Approve with no losses" carries
  `max_volume_gl` to `max_volume_ml`, years to days, or `area_ac` to `area`.
- `46,14` and `46.14` split at their separator, and so does `Slovenia, Bled`.
- A rewrite may leave out a `{{fact}}`, which isn't a footnote, though it reports the change.
- A default can contradict a dropped value, as `type = Lake` does `Reservoir`.

**Repairing**

- If an article has two calls with the same text, an edit can move a repair to the wrong one.
- A repair outlives an edit that changes what its call is about, such as its name.
- If another tab adds a call above while "Place…" is open, and that has the same listed value,
  what's placed goes to the new call.
- Placing one part of a listed join as it's offered clashes with the other parts, and stops the
  article until they're dealt with too.

**Undoing**

- Each file that's opened is a step, so opening over 100 can't be wholly undone.
- Typing in a field list is one step, even across visits to other screens.
- Another tab's change clears this tab's steps, and typing that goes on in the same list after that
  can't be undone.

## The rules that it keeps

These, and the rules in the sections after, hold apart from the limits above.

**No filled-in value disappears silently.** It's carried over, dropped because an editor said so, or
listed for repair. A listed value is left out of the new call, and the page says so beside that
call.

**Two different values headed for one field stop that article.** It then gets no new text at all.

**Text outside the template call stays exactly as it was.**

Where the brief is silent, these were chosen:

- Values are compared as they would be written. So 210 ft and 64 m agree in a field for meters, but
  64 and 64.0 don't.
- A value that needs repair still counts as headed for its field, so "about 90 ft" beside 27 m stops
  the article. So does a paired field that's filled in twice with different values.
- A value that doesn't fit its pairing, such as a range, is listed whole. So is a convert
  template that has words or a note beside its figure, or asks for an unusual unit. Footnotes that
  follow a converted value stay with it.
- A converted figure has the fewest decimals that are within 1% and convert back to the original.
  A bare number's unit comes from its field's name or from an editor, and is never guessed.
- A field whose name has a unit that the page knows but can't convert, such as `area_sq_ft` or
  `temp_f`, is only proposed for a field with the same. No split or join is proposed for a name with
  any unit that it knows.
- A call that's never closed, or is inside another call of the same template, stops its article. So
  does one whose name runs on into a brace, as in `{{Lake {{coord|1|2}}|…}}`, or that has a third
  brace at each end.
- Braces pair up as on the wiki, so `{{{!}}` and `{{!}}}`, which open and close a table, are each a
  lone brace beside a template. A call that's closed straight after its table, as in `{{!}}}}}`,
  takes the table's last brace for one of its own, and the one left over is outside text.
- Wikipedia's extension tags, such as `<nowiki>`, `<ref>` and `<ce>`, hide bars and braces, and so
  does `<includeonly>`. A call in one of those, or in a comment, counts as outside text.
- A value is filled in if it has anything besides comments and spaces. All that comes before a
  part's first equals sign is a field's name, so `|see page?id=` is an empty field.
- A value is listed if it would spill out of its field or swallow what follows, as one does that has
  a stray bar or `}}`, or leaves a link, a template, a comment or a tag such as `<ref>` open. The
  same goes for one that's placed by hand.
- For a value that wasn't split, "Place…" offers the split's fields, with the value in the first
  alone.
- Once it's saved, a repair stays with its call when others come, go or move, if none of them has
  the same text, and when that call alone is edited. It lapses if its value changes, or if the same
  edit changes its call and another.
- A new call follows the kept template's order and leaves out empty fields, but keeps their
  comments.
- In a field list, the spaces of any kind and the direction marks around a name aren't part of it.
- An export that's cut short gives just its whole pages, with a warning.
- A file's byte order mark isn't counted as part of its text. Editing an article on the page keeps
  the line endings before and after the edit. A browser turns those of a paste into line feeds.

## Dropping a field

**A dropped field's value is listed instead if it defines a named `<ref>` that the article reuses
outside that value.** The reason names the first such footnote, and the drop's trial shows it too.
Dropping or placing that very value by hand settles it.

- A reuse is a `<ref>` tag with nothing in it, as in `<ref name=s/>` or `<ref name=s></ref>`. Quotes
  around a name don't matter, but its case does, and each `group` has its own names.
- A reuse counts even in another dropped value, or if the footnote is defined a second time. Neither
  a reuse nor a definition counts in a comment, or in a tag such as `<nowiki>`.
- **Other kinds of reuse aren't seen:** `{{r|s}}`, `{{efn|name=s}}`, `{{refn|name=s}}`,
  `{{#tag:ref||name=s}}` and any other that a template makes, `<ref follow=s>`, a reuse inside
  another `<ref>` or on another page, and one that spells the name differently, as with an entity.
  Nor is a footnote that a template defines.

## Pasting several articles

**All of an accepted paste, apart from its markers and blank articles, is added or is reported as
skipped.** A marker is a line such as `<!-- article: Loch Ness -->`, with any spaces at its ends.

- Wherever `<!--` is followed by `article:`, in any case and after any spaces or line breaks, its
  line has to be just one marker, spelled that way and with no other `<!--` or `-->`.
- Otherwise nothing of that paste or file is added. The page gives the first such line's number and
  any file's name, and a paste stays in its form. Other files that are opened with it are added.
- Exports, and edits of an article, aren't checked for this. Of an export, only each page's title
  and last revision are read, and text that's pasted after one is left out.

## Splits and joins

**A split never leaves the two ends of a bracket, emphasis or tag, or the two halves of a number
such as 1,200, in different fields.**

- A separator doesn't count inside a wiki link, a template, a comment, parentheses, single square
  brackets, a table, bold or italics, inside a tag or an entity such as `&nbsp;`, or between a tag
  and its closing tag. Nor does a comma with a digit just before it and exactly three just after it.
- Nor does one count inside a bare web address. That runs from `http://` or `https://`, in either
  case, to the next space, square bracket, brace or tag, less any commas, points or semicolons at
  its end. A closing parenthesis that it didn't open ends it too, as does a template's own bar.
- A separator that has a space at both ends only counts between spaces, of any kind, so ` - `
  doesn't cut `Baden-Württemberg`. An entity such as `&nbsp;` isn't one. The spaces around any other
  separator are optional, unless it's a word or nothing but spaces.
- As separators, `<br>`, `<br/>` and `<br />` count as one another, in either case. A longer one,
  such as `,<br>`, only counts as it's typed, and a join always writes its separator as typed.
- The separators that remain decide the parts. If there are too few or too many, or a part is empty,
  the value is listed whole.
- An opener that's never closed hides nothing, and neither does a lone apostrophe.
- A pairing whose own separator is a parenthesis, or a tag such as `<br>`, still splits there,
  unless that's inside something else.
- What a pairing has before and after its parts can't be one end of something in a part. So `(A, B)`
  splits inside parentheses, and `(A), (B)` is listed.

**Every footnote of a split, joined or converted value is in the new call exactly once, or is listed
with its value.** A footnote is a `<ref>` tag, or a call of `sfn`, `sfnp`, `efn`, `refn`, `r`, `rp`,
`cn` or `citation needed` under any spelling of that name, such as `{{Citation_needed}}`. No other
template is one, not even a redirect such as `{{fact}}`.

- Footnotes that directly follow a separator, with no space between, go at the end of the part
  before it. Those that follow the whole value stay with its last part.
- When a join writes any part into a template, the footnotes that follow each part come after the
  whole joined value, in the parts' order, with any comments that are among them. A part that's
  nothing but a footnote then counts as not filled in.
- Other joins keep each footnote beside its part.

**In a join into a template, no part ever lands in another part's place.** One that's missing or
empty is written as nothing, as in `{{coord|54|3||N}}`, and a space that this leaves at either end
of the value goes. The join is listed if a part leaves a tag open, which could hide the bar after
it, or ends with a table, whose last brace the template could take. Other joins skip empty parts.
Either kind is listed for a missing part if "Every part has to be filled in" is ticked, as it is on
a new join's form.

**A part is never mistaken for a template's option, nor an option for a part.** A template takes
all before an equals sign for a name. So a join is listed if it would write a part such as
`[https://a.example/?id=5 Map]` into an unnamed place in one, and `{{coord|46|display=title}}`
doesn't split.

**No rule can tell whether a part really is a region or a country.** "Slovenia, Bled" splits as well
as "Bled, Slovenia" does, and both are marked "Nothing lost", so read a split's trial before you
approve it. Any other comma or point among digits counts too, so `46,14` splits at a comma.

## Rewrites

A carry, conversion, split or join can have a list of rewrites, each with a "Looks like" and a
"Becomes", such as `$1 ft ($2 m)` and `$2 m`. They're approved, undone and saved with their pairing,
and stay when its kind is changed. Proposals have none.

- `$1` to `$9` are holes, `$$` is a dollar sign, and all else stands for itself, with case counting.
  The spaces at a box's ends aren't part of it.
- The form refuses an empty "Looks like", two holes side by side there, the same hole twice in a
  box, and a hole that only "Becomes" has.
- The footnotes and comments that end a value are set aside, and put back after. "Looks like" must
  match all the rest.
- A hole takes one character or more, and earlier holes take as little as they can. It never takes
  one end of a link, template, table, comment, entity, bracket, emphasis or tag pair and leaves the
  other. Those pair up as for a split, but a hole may lie inside one, or cut a number or a web
  address.
- Nor does a hole take half of a `[[`, or some of a run of apostrophes. So `[$1]` doesn't match
  `[[Bled]]`, and `''$1''` matches neither `'''Bled'''` nor `'''''Bled'''''`.
- Only the first rewrite that matches applies, once. Its result, less spaces at its ends, goes
  through the pairing as if the article had it, and clashes are judged on what would be written. An
  empty result drops the value.
- Comments alone count as empty, so an empty "Becomes" drops `unknown<!-- ask -->` with its comment.
  It lists `unknown<ref>A</ref>`, even in a carry.
- A listed value is shown as the article has it, and is headed for its field in those words.
- A join rewrites each part. A dropped part counts as not filled in, and if one part is listed, so
  are the others that weren't dropped. A rewritten part is listed if it would spill out of a field
  by itself, even though another part might close what it opens.
- A value that's placed or dropped by hand isn't rewritten, and neither is a field that's filled in
  twice with different values.
- A rewrite's count is of the values that it's the first to match, even those that are then listed
  or come out the same.
- "Rewrite all like this…", under Repair, opens the pairing's form with a new first rewrite. Both
  boxes hold the value, less its ending footnotes and comments, with a hole for each of its first
  nine numbers. It's offered for a clashing value too.
- A line break in a box is a line feed once that box is edited, so it won't match a file's CRLF.

**A rewrite never loses or repeats a footnote.** The value is listed unless each of its footnotes,
even one inside a link or a template, is in the result word for word and just as often. A rewrite
may add a footnote that the value didn't have.

**No new text has a value changed or dropped by a rewrite unless its article reports that.** Each
article in the JSON has `"rewritten"`, with a `field`, `value` and `became` for each unlisted value
that a rewrite changed or dropped. It's empty for a stopped article, and Collect shows the same. The
board and the trial mark a changed value "Rewritten", and the trial shows what any unused hole took.

**Without rewrites, every value goes through its pairing just as the article has it.**

## Defaults

On Pair, an editor can give any kept field one default, such as `type = Lake`, and change or remove
it. Where none of a call's values is headed for that field, the new call gets the default, in the
kept template's order and laid out like its other fields. Defaults are undone and saved as pairings
are, and none is proposed.

- A default is written as typed, less spaces at its ends. It isn't converted or rewritten.
- The form refuses, saying why, one that's empty or only a comment, or that would spill out of its
  field. If a save that was edited by hand has such a one, it isn't written.
- Each of an article's calls is taken by itself. One that already uses the kept template gets none.
- A field whose value is dropped has nothing in it, and so gets its default. A default never clashes
  with a value, or stops an article.
- A default isn't written while its field is missing from the kept template's list. Pair still shows
  it, and says so.
- Pair shows each default with the number of articles whose new text gets it. Defaults aren't
  tallied as values.

**No default is written in a field for which a value of that call is headed,** whether that value is
carried or listed. For this rule alone, a listed value that's headed nowhere counts as headed for
the kept field of exactly its own name. Once it's dropped or placed elsewhere, the default is
written.

**No new text has a default unless its article reports that.** Each article in the JSON has
`"defaulted"`, with the names of the fields that got a default, once each, in the kept template's
order. It's empty for a stopped article, and Collect shows the same.

**Without defaults, a new call has only the values that were carried.**

## Titles

**A guessed title is never handed over as a known one.** Each article in the JSON has
`"title_guessed"`, and a bot shouldn't save one for which that's true.

- A title is known if it came from an export or an `<!-- article: … -->` line, or was typed, and the
  page didn't add a number to it. Any other is guessed: one from bold words or a file's name,
  "Untitled", "Bled (2)", and each that was saved before the page kept track of this.
- Paste and Collect mark a guessed title, and each has a button to confirm it, which makes it known.
- The copied repair list puts ` (title guessed)` after each guessed title.
- Changing a title counts as typing it. Editing only the text, or only the spaces around the title,
  leaves it as it was, and so does pasting the same article again.
- A guessed title doesn't change its article's status.

## What's proved

These hold for every article and every set of decisions, unless the page crashes or hangs. The main
claims are on `read_article` in site/src/rules/calls.stet, and on `convert` in conversion.stet
beside it.

Some of them ask for *well-formed* wikitext, which markup.stet defines apart from the reader. That's
words, links and templates to any depth, comments, lower-case `<ref>` footnotes, external links,
tags such as `<br>`, and a table's `{{{!}}` or `{{!}}}` if a space, a line break or a word follows.
It leaves out other lone braces, `{{{parameters}}}`, a `<` that starts no tag, and tags such as
`<nowiki>` and `<math>`. So a call with a table can be well formed, but a value that ends with one
isn't, and writing that is only checked and tested. A *plain* name has no markup in it, not even a
comment.

**Where a call ends, and where it's cut into fields, is only proved for a well-formed call.** For
any other, the rules below hold for the call as the page reads it, which may not be as the wiki
does. So the page could stop a sound article, or take outside text for part of a call.

**Reading**

- Reading always ends and never panics, and an article is cut at its calls with no byte lost.
- Wherever two braces and the template's name stand outside comments and tags such as `<nowiki>`,
  a call is found or the article is stopped. Each call that's found has nothing before its first bar
  but that name and comments. Which spellings mean the same name is only tested, and so is finding
  a call that has a comment beside its name.
- However garbled a call is, each of its values that shows anything is read whole.
- Finding calls and values after a quoted opener, as in `<nowiki><!--</nowiki>`, is only tested.
- A well-formed call ends at its own braces and is cut at just its own bars, and each plainly named
  value in it is read under that name.

**What becomes of a value**

- Each value that's read is carried, dropped or listed. It's only dropped if an editor dropped that
  field or that very value, or if a rewrite of its approved pairing leaves nothing of it.
- A dropped field's value is listed just when it defines a footnote that's reused outside it, unless
  it was dealt with by hand. Finding the definitions and reuses, and reading their names, is only
  tested.
- A value that's placed by hand is carried to just the fields that the editor chose, in just their
  words, or is listed if those can't be written. Saving a repair changes no other.
- A repair only reaches a call that's word for word the one saved with it. If an article has two
  such calls, an edit can move it to the wrong one. Carrying it over to an edited call is only
  tested, and one that an older build saved goes by its call's position.
- Any other value is headed for just the fields that its approved pairing names, as follows. If a
  rewrite changed it and it isn't listed, these hold for what it became.
  - A plain carry doesn't change it.
  - A conversion writes the converted figure and then the same footnotes. Reading the figure and its
    unit is only tested, and so are the units' sizes.
  - A split gives each field its part. The parts have all of the value, in order, apart from spaces
    and any character that's in the split's separator, in any spelling of it, or before or after its
    parts. Where it cuts is only tested.
  - A join writes the filled-in parts in the pairing's order, with its text before, between and
    after them. It has the whole of each part and of its footnotes, apart from spaces at their ends.
    In a template, it writes a place for every part. Telling that it's writing a template, and that
    the template then reads each part in its place, are only tested.
- For a conversion, a split, a join or a rewrite, finding the footnotes that end a value is only
  tested.
- What a pairing makes of a value is carried, unless its field is filled in twice with different
  values, the kept template lacks its target, it can't be written, or a rewrite harmed a footnote or
  left a join's part unwritable. A well-formed value can always be written. That ordinary values do
  convert and split is only tested.

**Rewrites**

What a rewrite makes of a value is only tested: reading its boxes, which rewrite matches, where its
holes end, filling in "Becomes", and telling that the result is empty and so drops the value. These
are proved:

- If a pairing has no rewrites, or they change none of its values in a call, all of the above holds
  for those values as the article has them.
- A value that's placed or dropped by hand isn't rewritten, nor is a field that's filled in twice
  with different values.
- When "Looks like" matches, each hole has taken something, and its words and holes together are all
  of the text that it was tried on.
- A changed value still ends with the footnotes and comments that ended it.
- If an article has new text, its record for the JSON has each unlisted value that a rewrite changed
  or dropped, with what it became. A trial that has such a value is never marked "Nothing lost".
  That a join's parts are all listed together, so that none is written unreported, is only tested.
- Approving a pairing gives it just the rewrites that were passed, and changes no other's. None
  outlasts its pairing.

**Defaults**

- A new call has a field's default whenever the kept template has that field, no value is headed for
  it and the default can be written, as a well-formed one always can.
- It has no default in a field for which a value is headed, or that has the name of a listed value
  which is headed nowhere.
- A field that a value is carried to has that value in the new call, and no other.
- Whatever else a new call has in a field is that field's default, word for word. So without
  defaults it has only carried values. Their order and layout are only tested.
- An article's record for the JSON names just the fields that got a default in its new text, in the
  kept template's order, and none if it's stopped. Counting them on Pair is only tested.
- Giving, changing or removing a default changes no other, and no pairing.

**What becomes of an article**

- If two different values in a call are headed for one field, the article gets no new text.
- Its new text is the pieces that it was cut into, with only the calls replaced.
- It's never stopped without cause, which is proved for well-formed calls. It gets new text if:
  - No values clash.
  - Its carried values and its defaults are well formed, and their fields are plainly named.
  - Each call, even one in a comment, is well formed and plainly named. None is inside another, or
    comes just after a third brace.
- A new call whose values are well formed and plainly named is well formed too, and has just those
  values.
- Each article that uses the retiring template is converted, with its own repairs. The repair list
  has each listed or clashing value and each stopped article, and none with a listed value is Ready.
  That the JSON's `"status"` and `"repairs"` say the same is only tested.

**Pastes and titles**

- A paste is cut into pages with no line lost but its markers, and a marker's line is one comment
  and nothing else. That every stray marker is refused, and that only blank pages are then left out,
  is only tested.
- A new article's title is only known if it came as a known one and is used unchanged. An edit only
  makes a guessed title known by changing it, and confirming a title changes no other.
- An article's record for the JSON has its title, and says whether that's guessed.
- Telling where a pasted title came from is only tested. So is that each new article is added, with
  its own text under its own title. One can be skipped wrongly, as Limits says.

**Setting up and approving**

- A merge only goes ahead if no name of either template has a bar, a brace, `[` or `<`.
- No retiring field is in two approved pairings. Approving one keeps all those that share no
  retiring field with it.
- "Approve with no losses" picks nothing but plain carries. Which ones it picks is only tested.

## What's checked on every conversion

It's proved that nothing is handed back without passing these checks.

- Each new call is read back, and has to be the kept template's, with every carried value, its
  defaults and nothing else. That's the reader's own opinion, which the proofs above vouch for only
  on well-formed text.
- A converted figure has to be within 1% of the original, and to convert back to it.
- What a rewrite makes of a value has to have each of that value's footnotes, word for word and just
  as often. Finding the footnotes is only tested.

## What's only tested

- The reader, on generated articles whose calls and values are known, including markup that isn't
  well formed and calls that are only quoted, and on any jumble of braces against a plain model. It
  follows MediaWiki's rules for what infoboxes usually hold, but hasn't been compared with MediaWiki
  itself.
- That a value with a stray bar, bracket or tag is listed, that one with only comments counts as
  empty, and that a new call keeps loose comments.
- Whole merges, against a plain model that has every kind of pairing, rewrites, defaults, repairs by
  hand, clashes and several calls in an article.
- That the form refuses a default that's empty, only a comment or would spill, and says which.
- What holes take, against a plain search on generated values, and which rewrites the form refuses.
- Conversions between every two units, against exact arithmetic.
- Where a split cuts, what counts as a footnote, and that each is written just once and in the right
  place, on generated values.
- Reading field lists, pastes and exports, refusing stray markers, and keeping an edited article's
  line endings.
- Which named footnotes a value defines and an article reuses, on generated articles.
- That a trial foretells what approving will do, which is tried on generated merges.
- The proposals, which are guesses, and know only English names.
- Everything that the page shows, copies, downloads and saves, and that its forms pass on what was
  typed.

## The code

In site/src, rules/ has the wikitext, the pairings and the conversion, and proposals/ has the
guessing. Neither has vars or views. session.stet has the state, and app.stet and views/ draw it. A
call is cut into fields by rules/nesting.stet, and a value into parts by rules/separators.stet.
rules/shapes.stet matches a value, rewrites.stet rewrites it, named_refs.stet finds who needs its
footnotes, ledger.stet decides its fate, and conversion.stet adds the defaults and writes the new
text. In rules/, markup.stet, scanning.stet and fidelity.stet only define what the claims mean, and
proofs/ has their lemmas. None of those is ever run.

The page uses Stet's look, data tables, code and diff views, undo, uploads, icons, tabs, dialogs,
toasts, tooltips, shortcuts, MultiSelect and, for rewrites, sortable. It leaves these:

- data_table for the board, whose lines are single buttons that draw a wire and a row of marks.
- CodeField for pasting, a rewrite's boxes and a default, which need neither indenting nor line
  numbers.
- sortable for a join's parts, which are few, and follow the order in which they're picked.
- panes, since the board needs a fixed width, and the two halves stack on a narrow screen.
