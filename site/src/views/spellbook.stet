// The spellbook itself, which comments on the work.
import icons { Icon }
import ../commands { run }
import ../game
import ../hinting
import ../pen
import ../rules/book { flaw_in }
import ../words { Mood, Remark }

live remark = choose_remark()

// This is kept apart so that choosing another panel doesn't work it out again.
live fold_remark = words.about_folds(game.sheet, game.folds_made)

// It speaks of whatever is most pressing.
fn choose_remark() -> Remark {
  sheet = game.sheet
  if pen.refusal is some(refusal) { return words.about_refusal(sheet, refusal) }
  if game.book is some(book) { return words.about_binding(book) }
  if hinting.hint is some(hint) { return words.about_hint(sheet, hint) }
  slip = game.slips.first_where(it => it.panel == pen.cursor) else game.slips.first()
  if slip is some(found) { return words.about_slip(sheet, found) }

  // A pencilled panel is explained when it's chosen, and afterward if there's no news of the folds.
  reason = game.pencil.on(pen.cursor).map(it => words.about_pencilled(sheet, it, game.pencil.clash))
  if commands.has_just_chosen_panel and reason is some(said) { return said }
  if game.pencil.clash is some(clash) { return words.about_clash(sheet, clash) }
  if flaw_in(game.packet) is some(flaw) and words.about_flaw(flaw) is some(said) { return said }
  if @fold_remark is some(said) { return said }
  if game.reading is some(book) { return words.about_reading(sheet, book) }
  reason else words.about_progress(sheet, game.work.marks.is_empty())
}

pub view Spellbook() {
  <div class="spellbook">
    <Portrait mood={@remark.mood}/>
    <div class="bubble">
      <p id="remark" role="status">{@remark.text}</p>
      if game.book is none { <HintButton/> }
    </div>
  </div>
}

// It's one button, so that it keeps the focus from one hint to the next. The rest of a double
// click would land on its next label, and give away an answer or a hint that wasn't asked for.
view HintButton() {
  is_showing = hinting.hint is not none

  <button
    class="primary"
    on.click={
      if event.click_count <= 1 {
        run(if is_showing { :follow_hint } else { :hint })
      }
    }
  >
    <Icon name={if is_showing { icons.wand_sparkles } else { icons.lightbulb }}/>
    if is_showing { "Show me" } else { "Hint" }
  </button>
}

table mouth(mood: Mood) -> Str {
  :fretful   => "M33 59q3-4 6 0t6 0t6 0"
  :alarmed   => "M37 60a5 6 0 1 0 10 0a5 6 0 1 0-10 0"
  :hopeful   => "M35 57q7 6 14 0"
  :delighted => "M32 54q10 17 20 0z"
}

view Portrait(mood: Mood) {
  <svg class="portrait {mood.name}" viewBox="0 0 80 84" aria-hidden="true">
    <g class="body">
      <path class="ribbon" d="M50 72v12l4-3 4 3V72z"/>
      <rect class="pages" x="14" y="9" width="58" height="68" rx="3"/>
      <rect class="cover" x="8" y="5" width="60" height="68" rx="5"/>
      <path class="spine" d="M13 5h3v68h-3a5 5 0 0 1-5-5V10a5 5 0 0 1 5-5"/>
      <path class="gilt" d="M8 17h8M8 61h8M57 9h7v7M57 69h7v-7"/>
      for x in [31, 53] {
        if mood == :delighted {
          <path class="gilt" d="M{x - 7} 39q7-11 14 0"/>
        } else {
          <ellipse class="eye" cx={x} cy="36" rx="9" ry="10"/>
          <circle class="pupil" cx={x} cy="38" r={if mood == :alarmed { 2 } else { 4 }}/>
        }
      }
      <path
        class="gilt"
        d={
          if mood is :fretful | :alarmed {
            "M24 23l11-5M60 23l-11-5"
          } else {
            "M25 22q6-4 12 0M47 22q6-4 12 0"
          }
        }
      />
      <path class="gilt mouth" d={mouth(mood)}/>
      if mood is :fretful | :alarmed { <path class="sweat" d="M73 12q7 10 0 10t0-10"/> }
    </g>
  </svg>
}
