// Where every filled-in value stands.
import ../rules/report { Standing }
import ../session

pub view Tally() {
  live total = session.converted.sum(article => article.items.size)
  live counts = Standing.all.map(standing => report.count_values(session.converted, standing))

  <section class="tally" aria-label="Where the values stand">
    <p>
      <b>{@total.with_noun("value", "values")}</b>
      " in {session.converted.size.with_noun("article", "articles")}"
    </p>
    <div class="bar" aria-hidden="true">
      for i, standing in Standing.all key standing {
        if @counts[i] > 0 {
          <span class="standing-{standing.name}" style.flex-grow="{@counts[i]}"></span>
        }
      }
    </div>
    <ul class="legend">
      for i, standing in Standing.all key standing {
        <li>
          <span class="dot standing-{standing.name}"></span>
          "{standing.label}: "
          <b>{@counts[i].with_commas()}</b>
        </li>
      }
    </ul>
  </section>
}
