// A shrew's decisions on upkeep: which stretches to open, to sweep and to give up. What each is
// worth comes from upkeep.stet.
part of shrew

const starving_below = full_belly / 4

// When the wood is made, a shrew has already opened this share of the stretches that it wants.
const share_settled = 0.7

type Plan = carry_on | open(Leg) | give_up(Size)

// At each junction a shrew weighs up the stretches that meet there. Unless it opens a new one, it
// takes the one that it has left alone for longest, and so gets round them all.
fn Shrew.set_out(edit self, now: Int, litter: Litter, edit rng: Rng) {
  proved require @activity is not :walking(_)
  claim @belly == old @belly and identical(@larder, old @larder) and @calm_at == old @calm_at
  claim @books == old @books and @handful == old @handful
  claim promises.drops_only_too_costly(old self, @network.legs, now)
  claim every leg in @network.legs { (old @network).legs.has(leg) }
  claim identical(@activity, old @activity)
    or (@activity is :walking(trip)
      and trip.step == 0
      and trip.seen == 0
      and not trip.is_sweeping())
  claim if @is_starving() {
    promises.keeps_its_nests(old self, self) and not promises.begins_a_shortcut(old self, self)
  }

  match @weigh_up(now, litter) {
    :open(leg) => return @begin(leg, :opening, now)
    :give_up(stretch) => @give_up(stretch, now)
    :carry_on => {}
  }

  from_here = @network.legs.filter(leg => leg.from == @junction)
  leg = from_here.min_by(leg => @ledger[leg.stretch].visited_at) else return
  @begin(leg, if rng.below(100) < @mood(now).urge_to_sweep() { :tidying } else { :passing }, now)
}

fn Shrew.weigh_up(self, now: Int, litter: Litter) -> Plan {
  claim if result is :give_up(stretch) { promises.is_too_costly(self, stretch, now) }

  survey = Survey(@territory, @network, @mood(now), now)
  var plan = Plan.carry_on, best_profit = 0
  for stretch, line in @territory.stretches {
    if not line.ends_at(@junction) { continue }
    if @network.has(stretch) {
      is_burden = survey.is_burden(stretch, @ledger[stretch])
      if is_burden and @can_spare(stretch, @junction) { return :give_up(stretch) }
    } else {
      leg = @territory.leg(stretch, @junction)
      if @is_starving() and (leg.to == refuge or @network.leads_to(leg.to)) { continue }
      profit = survey.profit(leg, @ledger[stretch], litter)
      if profit > best_profit { (plan, best_profit) = (:open(leg), profit) }
    }
  }

  plan
}

// Standing at `end`, it mustn't cut itself off from cover or from the rest of its paths, or lose a
// nest when starving.
fn Shrew.can_spare(self, stretch: Size, end: Junction) -> Bool {
  smaller = @network.forgetting(stretch) else return false
  if @is_starving() and @loses_a_nest(smaller) { return false }
  smaller.reaches_cover(end) and smaller.is_whole_from(end)
}

fn Shrew.loses_a_nest(self, smaller: Network) -> Bool {
  @network.legs.any(leg => @territory.spots[leg.to].food > 0 and not smaller.leads_to(leg.to))
}

fn Shrew.give_up(edit self, stretch: Size, now: Int) {
  proved require @activity is not :walking(_) and @can_spare(stretch, @junction)
  proved require promises.is_too_costly(self, stretch, now)

  // A shrew makes one decision at a junction, so it mustn't spend that on what it can't do.
  claim not @network.has(stretch)

  smaller = @network.forgetting(stretch) else panic("it can be spared")
  @last_decision = :gave_up(upkeep.role(@territory.stretches[stretch].kind, @network, smaller))
  @ledger[stretch].changed_at = now
  @network = smaller
}

fn Shrew.begin(edit self, leg: Leg, chore: Chore, now: Int) {
  proved require leg.from == @junction and promises.lies_in(@territory, leg)
  proved require if chore.is_new { not @network.has(leg.stretch) } else { @network.legs.has(leg) }

  @ledger[leg.stretch].visit(now)
  @activity = :walking(Trip(leg, @territory.span(leg), chore))
}

fn Shrew.is_starving(self) -> Bool { @belly < starving_below }

// What it makes of a stretch that it keeps, wherever it happens to be.
pub fn Shrew.verdict(self, stretch: Size, now: Int) -> Verdict {
  claim (result == :on_trial) == (now - @ledger[stretch].changed_at < 30 * 30)

  (line, entry) = (@territory.stretches[stretch], @ledger[stretch])
  if entry.is_on_trial(now) { return :on_trial }
  if not @can_spare(stretch, line.from) and not @can_spare(stretch, line.to) { return :needed }
  survey = Survey(@territory, @network, @mood(now), now)
  if survey.is_burden(stretch, entry) { :too_costly } else { :worth_it }
}

// Each stretch that it keeps, with its verdict. They're in the territory's order, so that the signs
// of two stretches don't swap places on top of each other as the shrew learns.
pub fn Shrew.verdicts(self, now: Int) -> List<(Size, Verdict)> {
  kept = @network.kept().map(leg => leg.stretch).sorted()
  kept.map(stretch => (stretch, @verdict(stretch, now)))
}

// As if it had lived here for a while, it comes to know most of the stretches that it would find
// worth opening through this litter. The rest are left for it to be seen opening.
pub fn Shrew.settle_in(edit self, litter: Litter, edit rng: Rng) {
  claim @books == old @books and @handful == old @handful

  if @activity is not :resting(_) { return }
  var survey = Survey(@territory, @network, @mood(0), 0), network = copy @network
  for stretch, line in @territory.stretches {
    if network.has(stretch) or not rng.chance(share_settled) { continue }
    leg = @territory.leg(stretch, line.from)
    if survey.profit(leg, @ledger[stretch], litter) > 0 {
      network = network.learning(leg) else panic("every line starts on the loop")
      survey = Survey(@territory, network, @mood(0), 0)
    }
  }

  @network = network
}
