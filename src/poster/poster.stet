// The whole poster, 1200 by 1760: the masthead, the stage, and the standings or the inquest.
import markup
import ../commentary
import ../inquest { Inquest, Slip }
import ../matches { Match }
import ../report
import ../tournament { Results, Standing }
import ./lettering { Lettering, Point, Span }
import ./marks
import ./stage

const style: Html = embed "art/style.svg"
const masthead: Html = embed "art/masthead.svg"

pub fn draw_tournament(results: Results) -> Text { assemble(results.featured, [], bill(results)) }

pub fn draw_single_match(played: Match, inquest: Inquest) -> Text {
  assemble(played, inquest.slips, findings(inquest))
}

fn assemble(played: Match, slips: [Slip], foot: Html) -> Text {
  poster: Html = """
    <svg xmlns="http://www.w3.org/2000/svg" viewBox="0 0 1200 1760">
    <title>The Great Remainder Escape</title>
    <desc>{commentary.verdict(played)} {commentary.answer(played)}.</desc>
    {style}{masthead}{top_billing(played)}
    {stage.draw(played, slips)}
    {foot}
    </svg>

    """
  poster.xml()
}

fn top_billing(played: Match) -> Html {
  // Madame's title is wider than most words, which shows when it's there twice. So an act that
  // plays itself gets as much room as a pupil.
  (escapist, monitor) = if played.escapist == played.monitor {
    (Span.wide(played.escapist.title()), Span.wide(played.monitor.title()))
  } else {
    (Span.of_player(played.escapist), Span.of_player(played.monitor))
  }

  spans = [Span.ordinary("★ Tonight! "), escapist, :ordinary(" flees "), monitor, :ordinary(" ★")]
  Lettering { size: 28, color: :cream }.fit_spans(Point { x: 600, y: 326 }, 1090, spans)
}

fn heading(words: Str) -> Html {
  Lettering { size: 24, color: :red }.write(Point { x: 600, y: 1476 }, "★ {words} ★")
}

fn findings(inquest: Inquest) -> Html {
  finding = Lettering { size: 34, color: :ink }
  lines = [
    finding.fit(Point { x: 600, y: 1556 }, 1080, commentary.best_play(inquest)),
    finding.fit(Point { x: 600, y: 1618 }, 1080, commentary.turning_point(inquest)),
  ]
  legend: Html = if inquest.slips.is_empty() { "" } else { marks.legend(Point { x: 480, y: 1682 }) }
  "{heading("THE INQUEST")}<g id='inquest'>{Html.join(lines)}</g>{legend}"
}

fn bill(results: Results) -> Html {
  standings = results.standings()
  rows = (standings.size + 1) / 2
  var entries = List<Html>()
  for index, standing in standings {
    entries.push(entry(standing, Point {
      x: 64 + 556 * (index / rows),
      y: 1512 + 62 * (index % rows),
    }))
  }

  small_print = Lettering { size: 17, color: :ink, is_aside: true }.fit(
    Point { x: 600, y: 1702 },
    1080,
    report.summary(results),
  )
  "{heading("THE STANDINGS")}<g id='standings'>{entries}</g>{small_print}"
}

fn entry(standing: Standing, at: Point) -> Html {
  score = standing.score
  medal = if standing.place == 1 { "gold" } else { "cream" }
  name = Lettering { size: 22, color: :ink, anchor: :start }
  aside = Lettering { ..name, size: 15, is_aside: true }
  lines = [
    Lettering { size: 24, color: :ink }.write(Point { x: 21, y: 10 }, "{standing.place}"),
    name.write(Point { x: 52, y: 0 }, score.act.title),
    aside.write(Point { x: 52, y: 22 }, score.act.billing),
    Lettering { ..name, color: :red, anchor: :end }.fit(
      Point { x: 516, y: 0 },
      130,
      score.wins().with_noun("win", "wins"),
    ),
    Lettering { ..aside, anchor: :end }.fit(
      Point { x: 516, y: 22 },
      220,
      "{score.escapes.with_commas()} fleeing, {score.catches.with_commas()} hunting",
    ),
  ]
  """
    <g transform="translate({at.x} {at.y})">
    <circle cx="21" cy="2" r="21" class="{medal}" stroke="#c22a25" stroke-width="3"/>{Html.join(lines)}
    </g>
    """
}
