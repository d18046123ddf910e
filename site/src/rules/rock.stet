// The rock around each joint, and how much of it has been dissolved. Other modules can only change
// it through `dissolve`, so the rules here hold whatever they do.

// Water, acid and rock are all counted in whole units. One unit of acid dissolves one of rock.
pub type Amount = Int where 0 <= it <= 1_000_000_000

// Water that fills a joint dissolves it all round, and a stream only cuts its floor.
pub type Form = tube | canyon

// The rock that has been taken from around one joint, in each form.
pub data Passage { tube: Amount = 0, canyon: Amount = 0 }

// A limestone joint can be opened as far as `fullest`.
pub type Wall = limestone(fullest: Passage) | insoluble

// What the water would like to dissolve.
pub data Bite { form: Form, amount: Amount }

pub fn Passage.volume(self) -> Int { @tube + @canyon }

pub spec fn Passage.contains(self, other: Passage) -> Bool {
  @tube >= other.tube and @canyon >= other.canyon
}

// A passage is abandoned when it's dry, or has only a trickle for its size.
pub fn Passage.is_abandoned(self, water: Int) -> Bool {
  claim if water == 0 { result }
  claim result == (50 * water <= @tube + @canyon)

  water <= @volume() / 50
}

pub type Rock {
  pub readonly walls: List<Wall>,
  pub readonly passages: List<Passage>,
  pub readonly acid_spent: Size = 0,
}
  claim @passages.size == @walls.size
  // The rock that's been removed equals the acid that's been spent.
  claim @passages.sum(Passage.volume) == @acid_spent
  // Insoluble rock is never touched, and no passage outgrows its limestone.
  claim every joint, wall in @walls {
    match wall {
      :insoluble => @passages[joint].volume() == 0
      :limestone(fullest) => fullest.contains(@passages[joint])
    }
  }

pub fn Rock.new(take walls: List<Wall>) -> Rock {
  claim result.walls == walls and result.acid_spent == 0

  Rock { passages: List.filled(walls.size, Passage {}), walls }
}

// A copy of this rock from when its passages were smaller.
pub fn Rock.rewound(self, take passages: List<Passage>) -> Rock {
  proved require passages.size == @passages.size
  proved require every joint, passage in passages { @passages[joint].contains(passage) }
  claim result.walls == @walls and result.passages == passages

  Rock { walls: @walls, acid_spent: passages.sum(Passage.volume), passages }
}

// How much more of a joint's rock can go in this form.
pub fn Rock.room(self, joint: Size, form: Form) -> Amount {
  :limestone(fullest) = @walls[joint] else return 0
  match form {
    :tube => fullest.tube - @passages[joint].tube
    :canyon => fullest.canyon - @passages[joint].canyon
  }
}

// Lets `water` take a bite as it runs through a joint, and returns the acid that this costs.
pub fn Rock.dissolve(edit self, joint: Size, water: Int, bite: Bite) -> Amount {
  spec before = old @passages[joint]

  claim result
    == if before.is_abandoned(water) { 0 } else { min(bite.amount, old @room(joint, bite.form)) }
  claim @passages[joint].tube == before.tube + if bite.form == :tube { result } else { 0 }
  claim @passages[joint].canyon == before.canyon + if bite.form == :canyon { result } else { 0 }
  claim @acid_spent == old @acid_spent + result
  claim @walls == old @walls
  claim every other, passage in old @passages { other == joint or @passages[other] == passage }

  if @passages[joint].is_abandoned(water) { return 0 }
  taken = min(bite.amount, @room(joint, bite.form))
  match bite.form {
    :tube => @passages[joint].tube += taken
    :canyon => @passages[joint].canyon += taken
  }

  @acid_spent += taken
  taken
}
