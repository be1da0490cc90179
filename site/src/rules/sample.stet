// The night that a first visit opens on. It has one of everything, including a few mistakes for the
// report to find.
import ./booking { Booking, Position }
import ./clock { Minute, Span, day_length, read_time }
import ./plan { Plan }
import ./story { Story, StoryId, Topic }

pub fn sample_plan() -> Plan {
  var plan = Plan()
  storm = write(edit plan, "Storm Ingrid closes in on the coast", :weather, expiry: "02:00")
  budget = write(edit plan, "Budget passes by a single vote", :politics)
  planet = write(edit plan, "Telescope finds water on a nearby world", :science, embargo: "00:30")
  jobs = write(edit plan, "Shipyard to hire 2,000 workers", :business, embargo: "06:00")
  ferry = write(edit plan, "Ferry runs aground with 200 on board", :local, expiry: "04:00")
  floods = write(edit plan, "Live: floods and road closures", :weather, expiry: "06:00")
  cup = write(edit plan, "Rovers reach the final on penalties", :sport, expiry: "07:00")
  talks = write(edit plan, "Border talks resume at dawn", :world)
  buses = write(edit plan, "Council backs night buses", :local, expiry: "01:00")
  cruises = write(edit plan, "Ten dream cruises for spring", :culture, days_later: 7)
  winter = write(edit plan, "Why this winter is so wet", :weather, expiry: "03:00")
  keeper = write(edit plan, "The last lighthouse keeper", :culture, days_later: 7)
  sleep = write(edit plan, "Can you learn in your sleep?", :science, days_later: 7)

  book(edit plan, storm, 0, "20:00", "03:00")
  book(edit plan, budget, 0, "22:30", "04:00")
  book(edit plan, planet, 0, "23:30", "08:00")
  book(edit plan, jobs, 0, "05:00", "08:00")
  book(edit plan, ferry, 1, "20:00", "04:00")
  book(edit plan, floods, 2, "21:00", "06:00", is_pinned: true)
  book(edit plan, cup, 3, "21:45", "07:00")
  book(edit plan, talks, 4, "20:00", "01:00")
  book(edit plan, talks, 1, "04:00", "08:00")
  book(edit plan, buses, 5, "22:30", "01:00")

  for id in [cruises, winter, keeper, sleep] { plan.set_reserved(id, true) }
  plan.set_unsuitable_neighbors(ferry, [cruises])
  plan
}

fn write(
  edit plan: Plan,
  headline: Str,
  topic: Topic,
  embargo: Str? = none,
  expiry: Str = "08:00",
  days_later: Int = 0,
) -> StoryId {
  plan.add_story(Story {
    headline,
    topic,
    embargo: embargo.map(time => at(time)),
    expiry: at(expiry) + days_later * day_length,
  })
}

fn book(
  edit plan: Plan,
  story: StoryId,
  position: Position,
  from: Str,
  to: Str,
  is_pinned: Bool = false,
) {
  booking = Booking { story, position, span: Span { from: at(from), to: at(to) }, is_pinned }
  _ = plan.book(booking) catch _ { panic("the sample's pins collide") }
}

fn at(time: Str) -> Minute {
  read_time(time) else panic("the sample has a time in the day")
}
