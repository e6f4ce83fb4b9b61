// A page of the finished book. It's drawn at twice a panel's size, with a margin to trim.
import icons { Icon }
import ../game
import ../spells { Spell, spell_on }
import ./face { Hat }

pub view PrintedPage(page: Int) {
  last = game.format.page_count()

  <g class="printed-page" transform="scale(0.5)">
    <rect class="stock" width="180" height="240"/>
    if page == 1 {
      <Cover/>
    } else if page == last {
      <Colophon/>
    } else if page % 2 == 0 {
      <Sigil spell={spell_on(page, game.number)} points={7 + page / 2 % 4}/>
    } else {
      <Verse spell={spell_on(page, game.number)}/>
    }
    <text class="folio" x="90" y="214">"{page}"</text>
    <path class="rule" d="M80 218h20"/>
  </g>
}

view Border() {
  <rect class="border" x="13" y="13" width="154" height="214" rx="4"/>
  <rect class="rule" x="17" y="17" width="146" height="206" rx="2"/>
}

view Cover() {
  <Border/>
  <text class="small" x="90" y="46">"A little book of"</text>
  <text class="grand" x="90" y="74">"Nervous"</text>
  <text class="grand" x="90" y="101">"Spells"</text>
  <g class="emblem" transform="translate(90 150) scale(2.6)"><Hat/></g>
  for (x, y) in [(46, 132), (132, 124), (140, 158), (38, 164)] key x { <Twinkle x={x} y={y}/> }
}

view Colophon() {
  <Border/>
  <text class="grand" x="90" y="84">"Finis"</text>
  <Twinkle x={90} y={106}/>
  <text class="small" x="90" y="134">"{game.format.title} no. {game.number},"</text>
  <text class="small" x="90" y="149">"put back together by you."</text>
  <text class="small" x="90" y="174">"Please don’t startle it."</text>
}

view Sigil(spell: Spell, points: Int) {
  <g transform="translate(90 108)">
    <circle class="border" r="70"/>
    <circle class="beads" r="65"/>
    <circle class="rule" r="60"/>
    for point in 0..points {
      <path class="rule" d={chord(points)} transform="rotate({360.0 * F64(point) / F64(points)})"/>
    }
    <circle class="medal" r="31"/>
    <Icon class="emblem" name={spell.sign} x="-21" y="-21" width="42" height="42"/>
  </g>
  for (x, y) in [(28, 34), (152, 34), (28, 182), (152, 182)] key "{x} {y}" {
    <Twinkle x={x} y={y}/>
  }
}

// One stroke of a star: from the top of the circle to the next point but one.
fn chord(points: Int) -> Text {
  angle = (720.0 / F64(points)).to_radians()
  "M0 -60L{(60.0 * angle.sin()).to_fixed(1)} {(-60.0 * angle.cos()).to_fixed(1)}"
}

view Verse(spell: Spell) {
  <text class="title" x="90" y="56">{spell.title}</text>
  <path class="rule" d="M40 72h38M102 72h38"/>
  <Twinkle x={90} y={72}/>
  for at, line in spell.verse.lines() key at {
    <text class="small" x="90" y={104 + 19 * at}>{line}</text>
  }
}

view Twinkle(x: Int, y: Int) {
  <path class="twinkle" d="M{x} {y - 6}q1 5 6 6q-5 1-6 6q-1-5-6-6q5-1 6-6"/>
}
