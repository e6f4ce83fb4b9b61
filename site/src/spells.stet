// What's in the book. Each opening has one spell, with its sigil on the left and its verse on the
// right.
import icons { Drawing }

pub data Spell { title: Text, sign: Drawing, verse: Text }

// Each sheet starts at a different place in the list.
pub fn spell_on(page: Int, sheet_number: u32) -> Spell {
  spells[(page / 2 - 1 + 3 * (Int(sheet_number) - 1)).floor_mod(spells.size)]
}

const spells: List<Spell> = [
  Spell {
    title: "To Summon a Cat",
    sign: icons.cat,
    verse: """
      Open any book you need,
      settle down, begin to read.
      Wait until the crucial bit.
      Now there is a cat on it.
      """,
  },
  Spell {
    title: "To Banish a Worry",
    sign: icons.wind,
    verse: """
      Write it on a paper square,
      fold it up with tender care.
      Fold it till it’s very small.
      Look. It’s hardly there at all.
      """,
  },
  Spell {
    title: "To Borrow the Moon",
    sign: icons.moon,
    verse: """
      Fill a bucket, stand it out
      when there are no clouds about.
      There she is. Now be polite:
      pour her back before it’s light.
      """,
  },
  Spell {
    title: "To Keep Tea Warm",
    sign: icons.coffee,
    verse: """
      Stir it once and stir it slow,
      tell the steam it mustn’t go.
      If it cools in spite of that,
      keep it underneath your hat.
      """,
  },
  Spell {
    title: "To Tame a Dragon",
    sign: icons.flame,
    verse: """
      Find its cave and note the way,
      pick a still and sunny day.
      Pack a lunch, a rope, a comb.
      Then (and this is key) stay home.
      """,
  },
  Spell {
    title: "To Find a Lost Key",
    sign: icons.key_round,
    verse: """
      Turn around and count to ten,
      pat your pockets once again.
      Say the word, and understand:
      it was always in your hand.
      """,
  },
  Spell {
    title: "To Calm a Ghost",
    sign: icons.ghost,
    verse: """
      Leave a lamp on in the hall,
      let him use his usual wall.
      He is, though he murmurs “boo”,
      far more terrified of you.
      """,
  },
  Spell {
    title: "To Hurry a Snail",
    sign: icons.snail,
    verse: """
      Draw a circle, light a flame,
      loudly call the snail by name.
      Snails, however, won’t be led.
      Set off earlier instead.
      """,
  },
  Spell {
    title: "To Stop the Rain",
    sign: icons.cloud_rain,
    verse: """
      Buy a coat, and boots as well,
      and a brolly. That’s the spell.
      Lug them with you everywhere:
      all the week it will be fair.
      """,
  },
  Spell {
    title: "To Turn Invisible",
    sign: icons.eye_off,
    verse: """
      Find a café, take a chair,
      raise a finger in the air.
      Try to catch the waiter’s eye.
      See? He goes directly by.
      """,
  },
  Spell {
    title: "To Wake a Seed",
    sign: icons.sprout,
    verse: """
      Hide it underneath the ground,
      tiptoe off without a sound.
      Do not dig it up to see.
      Forty years: behold, a tree.
      """,
  },
  Spell {
    title: "To Talk with Birds",
    sign: icons.bird,
    verse: """
      Hold a feather, face the south,
      put a whistle in your mouth.
      Now you know what’s being said.
      Nearly all of it is “bread”.
      """,
  },
  Spell {
    title: "To Tell the Future",
    sign: icons.hourglass,
    verse: """
      Gaze into the falling sand,
      hold it in a steady hand.
      Lo! The mists begin to clear:
      Thursday will be shortly here.
      """,
  },
  Spell {
    title: "To Mend a Quarrel",
    sign: icons.cake_slice,
    verse: """
      Butter, sugar, eggs and flour,
      bake for roughly half an hour.
      Take it round and ring the bell.
      “Sorry” finishes the spell.
      """,
  },
  Spell {
    title: "To Fall Asleep",
    sign: icons.bed,
    verse: """
      Tell the sheep they’re free to go,
      turn the candle very low.
      Open up a book on tax.
      Feel your every limb relax.
      """,
  },
  Spell {
    title: "To Be Brave",
    sign: icons.shield,
    verse: """
      Stand as tall as you can get,
      say “I haven’t fainted yet.”
      Let your knees knock if they do.
      Go and do it. They’ll come too.
      """,
  },
]

// No book has a spell twice.
expect Set.of(List.filled_by(15, opening => spell_on(2 * opening + 2, 7).title)).size == 15
expect spell_on(4, 1).title == spell_on(5, 1).title
