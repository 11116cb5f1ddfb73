import ./fixtures { days, site_of }

test "a zone's own rhythm costs nothing, and others cost more the more they change" {
  menu = menus(site_of(["A,3,4,240"], ["Lawn,A,1,40,Mon Wed Fri,05:00,20,30,30,"]))[0]
  expect menu.choice(Rhythm { days: days("Mon Wed Fri"), starts: 1 }, 0)
    == Choice { minutes: 20, shortest: 20, cost: 0 }
  expect menu.choice(Rhythm { days: days("Mon Wed Fri"), starts: 2 }, 0)
    == Choice { minutes: 10, shortest: 10, cost: 90 }
  expect menu.choice(Rhythm { days: days("Mon Fri"), starts: 1 }, 0)
    == Choice { minutes: 30, shortest: 30, cost: 420 }

  // Five days would be too long to wait.
  expect menu.choice(Rhythm { days: days("Mon Wed"), starts: 1 }, 0) is none
}

test "a run that's too long for the soil or the controller has to be split" {
  (controller, max_run) = each(("A,3,4,240", 19), ("A,3,4,19", 240))
  menu = menus(site_of([controller], ["Lawn,A,1,40,daily,05:00,30,{max_run},30,"]))[0]
  expect menu.choice(Rhythm { days: week.daily, starts: 1 }, 0) is none
  expect menu.choice(Rhythm { days: week.daily, starts: 2 }, 0)?.minutes == 15
}

test "there are shorter runs only if the tolerance spares a whole minute" {
  (minutes, has_shorter) = each((9, false), (10, true))
  park = site_of(["A,1,1,240"], ["Pots,A,1,10,daily,05:00,{minutes},10,30,1"])
  expect menus(park, :closest_or_shorter)[0].has_shorter_runs() == has_shorter
}
