import crc

expect [1, 2, 3, 4, 5, 6].map(number => par(number)) == [3, 5, 5, 7, 7, 9]

test "a seed always gives the same hole, and another seed or number gives another" {
  expect lay_out(7, 2) == lay_out(7, 2)
  expect lay_out(7, 2).rocks != lay_out(8, 2).rocks
  expect lay_out(7, 2).rocks != lay_out(7, 3).rocks
}

test "every hole can be played in par, and has its dust in bounds and clear of the tees" {
  set_time_limit(120s)
  (seed, number) = (each(1, 2, 20270108, 99_999_999), each(1..=6))
  hole = lay_out(seed, number)
  expect hole.rocks.size == [2, 3, 3, 4, 4, 5][number - 1]
  expect survey.play_out(hole, par(number)) is not none

  // There's a cloud beside the green, as well as the traps.
  expect hole.clouds.size == 1 + [0, 2, 5, 4, 7, 8][number - 1]
  for cloud in hole.clouds {
    expect hole.rocks.any(rock => rock.center.distance_to(cloud.center) + cloud.radius < rock.reach)
    expect hole.rocks.all(rock => rock.height_of(cloud.center) - cloud.radius > 26.0)
  }
}

// A checksum of everything in a hole, to a tenth of a millimeter.
fn fingerprint(hole: Hole) -> Text {
  var numbers: List<F64> = [hole.cup_angle]
  for rock in hole.rocks {
    numbers.extend([rock.center.x, rock.center.y, rock.radius, rock.reach, rock.spin.sign])
  }

  for cloud in hole.clouds {
    numbers.extend([cloud.center.x, cloud.center.y, cloud.radius])
  }

  names = hole.rocks.map(rock => rock.name).join("")
  crc.crc32(0, "{names} {numbers.map(number => number.to_fixed(4)).join(" ")}").hex(8)
}

// If this fails, so would people's saved rounds and the links that they've shared.
test "courses are laid out as they were in the first release" {
  set_time_limit(120s)
  (seed, fingerprints) = each(
    (1, "ec305f8d 5c1a639e 7e170ec2 6a96fe47 98e82745 46d3278f"),
    (42, "cc0ed6d1 581cc83c 32051495 c5e6fa66 7a43189c f2b96178"),
    (20270108, "393c7d77 d6481e47 9420391b a7c524ff c4680229 68544a70"),
    (99_999_999, "493b281c 0ea53bf1 47ecdbea 71be5503 1af2eba3 10b05259"),
  )
  expect List.filled_by(6, index => fingerprint(lay_out(seed, index + 1))).join(" ") == fingerprints
}
