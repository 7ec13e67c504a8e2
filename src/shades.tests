import ./samples { grid_of }

test "a space that touches more spaces than there are shades still gets its own" {
  grid = grid_of(
    each(
      ".p.p.p.p.p.p.p.p.\np.p.p.p.p.p.p.p.p\nppppppppppppppppp",
      "ppppppppppppppppp\np.p.p.p.p.p.p.p.p\n.p.p.p.p.p.p.p.p.",
    )
  )
  answer = single_machine.measure(grid)
  comb = answer.spaces.find_max_by(space => space.area) else panic("the map has green")
  shades = choose(grid, answer, each(6, 7))
  expect shades.size == 9 and shades.count(shade => shade == shades[comb]) == 1
}
