// A train of gears, and where each one stands at any step of the crank.
//
// One step moves the crank's gear by one tooth. A gear is only ever fitted if each of its teeth
// takes a whole number of steps, so all positions are integers and nothing is rounded.
import ./multiples { divides }

pub const min_teeth = 8
pub const max_teeth = 30

// The most steps that any gear takes for one turn.
pub const max_turn = 120

pub type Teeth = Int where min_teeth <= it <= max_teeth
type Pace = Int where 1 <= it <= max_turn

// The sides of a gear on the diagram, in clockwise order.
pub table Side | across: Int | down: Int {
  top          | 0           | -1
  right        | 1           | 0
  bottom       | 0           | 1
  left         | -1          | 0
}

pub table opposite(side: Side) -> Side {
  :top    => :bottom
  :right  => :left
  :bottom => :top
  :left   => :right
}

// Returns the side that's this many quarter turns clockwise from this one.
pub fn Side.turned(self, quarters: Int) -> Side {
  claim Int(result) == (Int(self) + quarters).floor_mod(4)

  Side.all[(Int(self) + quarters.floor_mod(4)) % 4]
}

// What turns a gear. The side is the one that faces its driver.
pub type Drive = crank | mesh(driver: Size, side: Side) | shaft(driver: Size, side: Side)

pub data Gear {
  teeth: Teeth,
  pace: Pace,          // steps of the crank for each tooth
  is_clockwise: Bool,  // while the crank goes forward
  drive: Drive,
}

pub fn Gear.driver(self) -> Size? {
  match @drive {
    :crank => none
    :mesh(driver, _) | :shaft(driver, _) => driver
  }
}

// Returns how many steps of the crank turn this gear once.
pub fn Gear.turn(self) -> Int { @teeth * @pace }

// Returns how many steps this gear is into its turn.
pub fn Gear.position(self, step: Int) -> Int {
  claim 0 <= result < @turn()

  step.floor_mod(@turn())
}

// Returns the tooth that's at this side at step 0. Teeth are numbered in the order that they pass
// while the crank goes forward, from the one that starts at the top.
pub fn Gear.seat(self, side: Side) -> Int {
  claim 0 <= result < @teeth

  quarters = if @is_clockwise { (4 - Int(side)) % 4 } else { Int(side) }
  quarters * @teeth / 4
}

// A tooth reaches a side once the teeth ahead of it have passed, and again at every whole turn.
pub spec fn Gear.is_at(self, tooth: Int, side: Side, step: Int) -> Bool {
  divides(@turn(), step - (tooth - @seat(side)) * @pace)
}

// Returns the tooth that's at this side, or none if the side is between two teeth.
pub fn Gear.tooth_at(self, side: Side, step: Int) -> Int? {
  claim if result is some(tooth) { 0 <= tooth < @teeth }
  claim every tooth in 0..@teeth { (result == some(tooth)) == @is_at(tooth, side, step) } by {
    multiples.counting_teeth(@teeth, @pace, @seat(side), tooth, step)
  }

  moved = @position(step)
  if moved % @pace != 0 { return none }
  (@seat(side) + moved / @pace) % @teeth
}

// The first gear is on the crank, and every other comes after its driver.
pub type Train { pub readonly gears: List<Gear> }
  // Every gear turns as its driver and the tooth counts say.
  claim @gears.size >= 1
  claim every at, gear in @gears { follows_its_driver(@gears, at, gear) }
  claim every gear in @gears { gear.turn() <= max_turn }

spec fn follows_its_driver(gears: [Gear], at: Int, gear: Gear) -> Bool {
  match gear.drive {
    :crank => at == 0 and gear.turn() == gear.teeth and gear.is_clockwise
    :mesh(driver, _) => driver < at < gears.size
      and gear.turn() * gears[driver].teeth == gears[driver].turn() * gear.teeth
      and gear.is_clockwise != gears[driver].is_clockwise
    :shaft(driver, _) => driver < at < gears.size
      and gear.turn() == gears[driver].turn()
      and gear.is_clockwise == gears[driver].is_clockwise
  }
}

pub type Misfit = too_slow | uneven_pace

pub fn Train.new(teeth: Teeth) -> Train {
  Train { gears: [Gear { teeth, pace: 1, is_clockwise: true, drive: :crank }] }
}

// Adds a gear that meshes with this side of `driver`.
pub fn Train.add_meshed(edit self, driver: Size, side: Side, teeth: Teeth) {
  require driver < @gears.size

  Gear { pace, is_clockwise, .. } = @gears[driver]
  if teeth * pace > max_turn { fail Misfit.too_slow }
  drive = Drive.mesh(driver, opposite(side))
  @gears.push(Gear { teeth, pace, is_clockwise: not is_clockwise, drive })
}

// Adds a gear to the shaft of `driver`. The diagram draws it on this side.
pub fn Train.add_on_shaft(edit self, driver: Size, side: Side, teeth: Teeth) {
  require driver < @gears.size

  turn = @gears[driver].turn()
  is_clockwise = @gears[driver].is_clockwise
  if turn % teeth != 0 { fail Misfit.uneven_pace }
  drive = Drive.shaft(driver, opposite(side))
  @gears.push(Gear { teeth, pace: turn / teeth, is_clockwise, drive })
}

// Returns whether another gear meshes with this side of a gear.
pub fn Train.has_mesh(self, gear: Size, side: Side) -> Bool {
  require gear < @gears.size

  @gears[gear].drive is :mesh(_, facing) and facing == side
    or @gears.any(other => other.drive == :mesh(gear, opposite(side)))
}

// Returns the sides of a gear that have a mesh, clockwise from the top.
pub fn Train.meshed_sides(self, gear: Size) -> List<Side> {
  require gear < @gears.size

  Side.all.filter(side => @has_mesh(gear, side))
}

// Whether a whole number of teeth lies between any two of a gear's meshes. Each side is then
// exactly a quarter turn from the next, as a theory takes it to be.
pub spec fn Train.has_square_meshes(self, gear: Size) -> Bool {
  require gear < @gears.size

  every from: Side {
    every to: Side {
      if @has_mesh(gear, from) and @has_mesh(gear, to) {
        (Int(to) - Int(from)) * @gears[gear].teeth % 4 == 0
      }
    }
  }
}

pub spec fn Train.is_square(self) -> Bool {
  every gear in 0..@gears.size { @has_square_meshes(gear) }
}

pub fn Train.has_skewed_mesh(self) -> Bool {
  claim result == not @is_square()

  for at, gear in @gears {
    is_skewed = Side.all.any(from => Side.all.any(to => {
      (Int(to) - Int(from)) * gear.teeth % 4 != 0 and @has_mesh(at, from) and @has_mesh(at, to)
    }))

    if is_skewed { return true }
  }

  false
}

// A step forward moves a gear on by one place in its turn, and a step back moves it back by one.
pub proof fn a_step_moves_one_place(gear: Gear, step: Int) {
  require step < Int.max_value()

  claim gear.position(0) == 0
  claim gear.position(step + 1)
    == if gear.position(step) == gear.turn() - 1 { 0 } else { gear.position(step) + 1 }
}
