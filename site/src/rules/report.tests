import ./fixtures { converted, merge_of }

test "each value and each article is counted once" {
  var given = merge_of("a, b, c", "a, b, c", [
    `{{Old|a=1|c=1}}`,
    `{{Old|a=1|x=1|y=1|z=1}}`,
    `{{Old|a=1|b=2|c=3}}`,
    `{{Old|a=`,
    `{{New|a=1}}`,
  ])
  given.plan.approve(:carry("a", "a"))
  given.plan.approve(:carry("b", "a"))
  given.plan.approve(:drop("c"))
  all = converted(given)
  expect all.map(article => article.status()) == [:ready, :incomplete, :stopped, :stopped]
  expect all.map(article => article.is_garbled()) == [false, false, false, true]
  expect Standing.all.map(standing => count_values(all, standing)) == [2, 1, 2, 1, 3]
}
