// The ground that everyone walks on.
import ./grid { Cell }

// At two columns for each cell, the land and four lines of text fill an 80 by 24 terminal.
pub const width = 40
pub const height = 20

pub type Ground = sand | grass | rock | cliff

// `floor` has every cell that isn't a cliff.
pub type Land { pub readonly floor: Map<Cell, Ground> }

pub fn Land.new(take floor: Map<Cell, Ground>) -> Land { Land { floor } }

pub fn Land.ground_at(self, cell: Cell) -> Ground { @floor.get(cell) else :cliff }

pub fn Land.is_open(self, cell: Cell) -> Bool { @ground_at(cell) != :cliff }
