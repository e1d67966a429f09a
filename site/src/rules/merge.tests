import ./report

fn merge_of(text: Str) -> Merge {
  var made = Merge {
    retiring: Pasted { listing: `{{Old|lake|depth}}` },
    kept: Pasted { listing: `{{New|lake|depth}}` },
  }

  _ = made.add_articles([Page { title: "A", text }])
  made.plan.approve(:carry("lake", "lake"))
  made.plan.approve(:carry("depth", "depth"))
  made
}

fn drop_depth(edit given: Merge, call: Int) {
  given.set_fix(1, Fix { call, field: Field { name: "depth", value: "5" }, remedy: :drop })
}

fn revise(edit given: Merge, text: Str) { given.revise_article(1, Page { title: "A", text }) }

fn new_text(given: Merge) -> Text? {
  samples = report.read_samples(given.articles, given.retiring.template(), given.kept.template())
  report.convert_all(samples, given).first()?.outcome.text
}

test "a repair stays with its call when a redirect brings an earlier one to light" {
  var given = merge_of(`{{Box|lake=Upper|depth=5}}{{Old|lake=Lower|depth=5}}`)
  drop_depth(edit given, 0)
  given.retiring.names = "Box"
  expect new_text(given) == `{{New|lake=Upper|depth=5}}{{New|lake=Lower}}`
}

test "a repair stays with its call when an earlier one is mended" {
  var given = merge_of(`{{Old {{x}}|lake=Upper|depth=5}}{{Old|lake=Lower|depth=5}}`)
  drop_depth(edit given, 0)
  revise(edit given, `{{Old|lake=Upper|depth=5}}{{Old|lake=Lower|depth=5}}`)
  expect new_text(given) == `{{New|lake=Upper|depth=5}}{{New|lake=Lower}}`
}
