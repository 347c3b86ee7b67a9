// What the page calls things, and what it says about them.
import ./rules/bundle { most_moves }
import ./rules/cloth { Cloth }
import ./rules/moves { Refusal, Tool }
import ./rules/phase { Phase }
import ./rules/stroke { Purpose }
import ./rules/studio { Studio }

pub table tool_name(tool: Tool) -> Str {
  :scrunch  => "Scrunch"
  :pinch    => "Pinch"
  :twist    => "Twist"
  :fold     => "Fold"
  :pleat    => "Pleat"
  :band     => "Band"
  :string   => "String"
  :disc     => "Disc"
  :square   => "Square"
  :triangle => "Triangle"
}

const waterline_hint = "Drag from where the dye should be full to where it should end."
pub const moving_hint = "{waterline_hint} Escape gives up."

pub fn studio_hint(studio: Studio, purpose: Purpose) -> Str {
  // A dripping cloth is said to be turning just when some patch of it is.
  claim if studio.phase == :lifted {
    result.contains("is turning") == any patch, contact in studio.cloth.bundle.contacts {
      contact.is_exposed() and studio.cloth.dyes[patch].green > 0
    }
  }

  // It never asks for a drag that would remove the waterline.
  claim if studio.cloth.waterline is not none and purpose is :tie(tool) and not tool.is_binding {
    result != tool_hint(tool)
  }

  match studio.phase {
    :tying if not studio.is_in_hand() => "Tying it for you…"
    :tying => match purpose {
      :tie(tool) if is_tied_off(studio) and not tool.is_binding => "It's ready for the vat."
      :tie(tool) if studio.cloth.waterline is not none and not tool.is_binding =>
        "It's ready for the vat. Shaping it would remove the waterline."
      :tie(tool) => tool_hint(tool)
      :waterline => waterline_hint
    }
    :soaking => "Tap the bundle to squeeze it. Each squeeze pumps the dye deeper."
    :lifted if studio.cloth.has_exposed_green() =>
      "The outside is turning already. Tap the bundle to shake it open."
    :lifted => "Tap the bundle to shake it open."
    :opening => "Shaking it open…"
    :hanging if studio.took_no_dye() => "Tie it a new way, so that the dye can get in."
    :hanging if not studio.can_dip_again() =>
      "Let it turn blue before the next dip. Flap it to hurry it."
    :hanging if studio.is_idle() => "It's done. Dip it again for a deeper blue."
    :hanging => "Grab the cloth and flap it. More air turns it sooner."
  }
}

fn is_tied_off(studio: Studio) -> Bool { not studio.cloth.bundle.layout.bindings.is_empty() }

table tool_hint(tool: Tool) -> Str {
  :scrunch                      => "Drag on the cloth to scrunch it. The further you drag, the tighter the wad."
  :pinch                        => "Drag a spot to pull it out into a tuft. Bands around a tuft leave rings."
  :twist                        => "Drag outward from a spot to wind the cloth around it."
  :fold                         => "Drag an edge or a corner to where it should land."
  :pleat                        => "Drag as far as one pleat should be wide."
  :band                         => "Drag across the cloth to tie a tight band. No dye gets under it."
  :string                       => "Drag across the cloth to tie a loose string. It leaves a pale line."
  :disc or :square or :triangle => "Drag outward from a spot to clamp a block there, through every layer."
}

// What the panel says of a dripping cloth that has taken some dye.
pub fn dripping_lore(cloth: Cloth) -> Str {
  claim result.contains("still green") == any patch, contact in cloth.bundle.contacts {
    not contact.is_exposed() and cloth.dyes[patch].green > 0
  }

  if cloth.has_hidden_green() {
    "Air can only get at the outside, so that's all that turns. The inside is still green."
  } else {
    "The air can get at all of the dye."
  }
}

pub fn refusal_text(refusal: Refusal) -> Text {
  match refusal {
    :misses => "That missed the cloth. Try again across it."
    :no_hold => "Start on the cloth itself, and drag from there."
    :is_bound => "It's bound now. Undo the bindings to shape it some more."
    :is_full => "{most_moves} moves are all that this cloth will take. Undo one, or dip it."
    :too_thick => "That would make it too thick. Try a shorter drag, or bind it and dip it."
    :too_narrow => "That would make it too narrow. Shape it another way, or bind it and dip it."
    :none_under => "None of it would go in. Drag from the end that should."
  }
}

pub table picture_description(phase: Phase, has_waterline: Bool) -> Str {
  :tying   | _     => "The cloth, on a wooden table"
  :soaking | false => "The bundle, under the green water of the vat"
  :soaking | true  => "The bundle, in the green water of the vat as far as its waterline"
  :lifted  | _     => "The bundle, dripping over the vat"
  :opening | _     => "The bundle, coming undone"
  :hanging | _     => "The cloth, pegged on a line"
}
