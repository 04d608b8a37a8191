// Checks where names and numbers were put, by the sizes that the model has for their ink.
import ./model { Ink }

// A name or a number, and the center of the disc that it's meant for.
pub data Lettered { ink: Ink, disc: (Int, Int) }

// Each is inside the frame, nearest its own disc, and clear of every disc and of all the others.
pub fn check_panel(side: Int, discs: [(Int, Int)], all: [Lettered]) {
  for i, lettered in all {
    ink = lettered.ink
    expect ink.is_in_frame(side)
    expect model.nearest_towers(discs, ink.at) == [lettered.disc]
    expect discs.all(disc => ink.is_clear_of_disc(disc))
    expect all[..i].all(other => ink.is_clear_of(other.ink))
  }
}

// On a map, each is clear of the towers' legs too.
pub fn check_map(side: Int, towers: [(Int, Int)], all: [Lettered]) {
  check_panel(side, towers, all)
  for lettered in all {
    expect towers.all(tower => lettered.ink.is_clear_of(model.tower_ink(tower)))
  }
}
