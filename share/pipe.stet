// A buried pipe, and the settings that a supervisor chooses for listening to it. A form shows the
// message that follows each `where`.

// Lengths are exact, so that no rounding error can decide a dig.
pub type Meters = Decimal(2)

pub type Position = Meters where 0 <= it <= 10_000, "Enter a position from 0 to 10,000 m."
pub type Length = Meters where 0 < it <= 10_000, "Enter a length from 0.01 to 10,000 m."

// In meters per second.
pub type Speed = Int where 50 <= it <= 6_000, "Enter a speed from 50 to 6,000 m/s."

pub type Label = Text
  where not it.is_blank() and it.char_count() <= 100, "Fill this in, with up to 100 characters."

// Every position along the pipe is measured from its `zero_point`, such as a valve.
pub data Pipe { street: Label, description: Label, zero_point: Label, length: Length }

// A part of the pipe with a speed of its own, such as a plastic repair. The page picks its `id`, by
// which it's known through an edit.
pub data Section { key id: Int, from: Position, to: Position, material: Label, speed: Speed }
  where from < to, "A section has to end after it starts."

pub const most_sections = 10

pub type FewSections = List<Section>
  where it.size <= most_sections, "A pipe can have up to 10 sections."

pub type Sections = FewSections where are_separate(it), "Sections may touch, but not overlap."

fn are_separate(sections: [Section]) -> Bool {
  every i, one in sections {
    every j, other in sections {
      i == j or (one.id != other.id and (one.to <= other.from or other.to <= one.from))
    }
  }
}

// `speed` serves the *unmarked* pipe, which is all that's in no section. A reading's range reaches
// `margin` to each side of its center. `limit` is the longest stretch that may be dug.
pub data Settings { speed: Speed, margin: Length, limit: Length, sections: Sections = [] }

// A part of a pipe, with both of its ends.
pub data Stretch { from: Position, to: Position } where from <= to

pub fn Pipe.whole(self) -> Stretch { Stretch { from: 0, to: @length } }

pub fn Section.stretch(self) -> Stretch { Stretch { from: @from, to: @to } }

// How much of this section is between the zero point and this position.
pub fn Section.length_before(self, position: Position) -> Meters {
  min(max(position, @from), @to) - @from
}

// The speed in the centimeter that begins at this position.
pub fn Settings.speed_after(self, position: Position) -> Speed {
  @sections.first_where(it => it.from <= position < it.to)?.speed else @speed
}

// Returns why these settings don't suit a pipe of this length, or none if they do.
pub fn Settings.problem(self, length: Length) -> Text? {
  section = try @sections.first_where(it => it.to > length)
  "The section at {section.stretch().label()} would run past the pipe's end, at {length} m."
}

pub fn Stretch.length(self) -> Meters { @to - @from }

pub fn Stretch.has(self, position: Meters) -> Bool { @from <= position <= @to }

// Stretches that only touch don't overlap.
pub fn Stretch.overlaps(self, other: Stretch) -> Bool {
  max(@from, other.from) < min(@to, other.to)
}

pub fn Stretch.label(self) -> Text { "{@from}–{@to} m" }
