// Finds how far a branch has to be lowered to swing clear of others on its rod.
part of swing

// A piece and all below it, as it's tried at other places on its rod and on a longer string.
pub type Branch {
  // What it passed through on its first string, with the widest first.
  sweeps: List<Sweep>,
  pub at: Position,
  // How much has been added to that string.
  pub extra: Size = 0,
}
  claim any sweep in @sweeps { is_own_string(sweep) }
  claim every later in 0..@sweeps.size {
    every earlier in 0..later { @sweeps[earlier].radius >= @sweeps[later].radius }
  }

pub fn Branch.new(hanger: Hanger) -> Branch {
  claim result.is_of(hanger.piece)

  var sweeps = swings(hanger.piece, 0, 0).flat_map(swing => [swing.body, swing.string])
  sweeps.sort_by(sweep => -sweep.radius)
  Branch { sweeps, at: hanger.at }
}

// The radius of the widest circle that anything in the branch sweeps around its string.
pub fn Branch.radius(self) -> Int { @sweeps[0].radius }

// The least that has to be added to a branch's string to clear it of the branches at the indexes in
// `taken`. It's none if that takes more than `most`, or if no string would do.
pub fn least_extra(branch: Branch, branches: [Branch], taken: [Size], most: Int) -> Size? {
  claim if result is some(found) { found <= max(most, 0) }
  claim if result is some(found) {
    every index in taken { branch.misses(found, branches[index]) }
  }

  var extra: Size = 0
  loop {
    // Passing below one thing may bring the branch level with another that it had been above.
    tried = extra
    for index in taken {
      invariant extra >= tried

      extra = try pass_below(branch, extra, branches[index])
      if extra > tried and extra > most { return none }
    }

    if extra == tried { return extra }
  }
}

// Adds to `extra` just enough to pass below each part of `other` that the branch meets in turn. So
// it skips no string that would be clear, and adds nothing if the two are clear already.
fn pass_below(branch: Branch, extra: Size, other: Branch) -> Size? {
  claim if result is some(found) {
    found > extra or (found == extra and branch.misses(extra, other))
  }

  distance = (branch.at - other.at).abs()
  var needed = extra
  for sweep in branch.sweeps {
    if circle_gap(sweep, other.sweeps[0], distance) >= min_gap { break }
    for obstacle in other.sweeps {
      if circle_gap(sweep, obstacle, distance) >= min_gap { break }
      (moving, fixed) = (sweep.lowered(needed), obstacle.lowered(other.extra))
      if height_gap(moving, fixed) >= min_gap { continue }
      if sweep.is_tied_to_rod { return none }
      needed += fixed.bottom + min_gap - moving.top
    }
  }

  needed
}

fn Sweep.lowered(self, extra: Size) -> Sweep {
  Sweep { ..self, top: if @is_tied_to_rod { @top } else { @top + extra }, bottom: @bottom + extra }
}
