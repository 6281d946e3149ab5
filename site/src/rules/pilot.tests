// Plays a whole job, at the end of which all the sand has to be somewhere.
fn piloted(job: Job) -> Voyage {
  var voyage = Voyage(job), pilot = Pilot(job)
  volume = voyage.works.seabed.heights.sum()
  while voyage.ending is none { voyage.advance(pilot.orders(voyage)) }

  expect voyage.works.seabed.heights.sum() + voyage.works.aboard == volume
  voyage
}

test "the first job can be done perfectly, with a minute to spare" {
  set_time_limit(120s)
  voyage = piloted(:tern_cay)
  expect voyage.stars() == 3 and voyage.seconds_left() >= 60
}

test "every other job can be passed" {
  set_time_limit(240s)
  expect piloted(each(Job.sickle, :sisters, :starfish, :noose)).stars() >= 1
}
