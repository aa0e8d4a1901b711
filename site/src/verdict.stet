// What's said of a press once the signet is up. What would be to blame for a flaw is decided at
// the lift. After that, the wax is watched until it settles.
import ./impression { Imprint, Percent, crisp_share }
import ./report { Report, Stage }
import ./sample { Sample, slumping_softness }
import ./seals { Made }
import ./wax { Pool }

// Wax that's stiffer than a ready pool still takes the whole design down to about this softness, if
// the signet is held.
const too_late: F32 = 0.35

// A design that was crisp at the lift is given this long to sag before it's called slumped.
const sagging_steps = 60

// A design has slumped if its share has fallen by more than this since the lift.
const most_sag = 8

// The wax that a signet came down on. It's `unfit` if there was too little, or stiff wax was in the
// way. Wax that's only `stiffening` can still take the whole design, and `firm` wax can't even
// slump.
pub type Met = unfit | soft | stiffening | stiff | firm

pub fn Met.of(wax: Sample) -> Met {
  match report.stage_of(wax) {
    :runny | :ready => :soft
    :stiff | :hard => if wax.softness > too_late {
      :stiffening
    } else if wax.softness > slumping_softness {
      :stiff
    } else {
      :firm
    }
    else => :unfit
  }
}

table Fault    | stage: Stage {
  lifted_early | :slumped
  pressed_late | :gapped
  out_of_reach | :short
  no_mark      | :unmarked
}

// `had_set` is whether the wax had set by the lift. No two rows overlap, so their order is free.
table fault_of(met: Met, had_set: Bool, made: Made) -> Fault {
  :soft or :stiffening      | false | _                    => :lifted_early
  :soft or :stiffening      | true  | :touch(_)            => :no_mark
  :soft                     | true  | :seal or :nothing(_) => :out_of_reach
  :stiffening               | true  | :seal or :nothing(_) => :pressed_late
  :unfit or :stiff or :firm | _     | :touch(_)            => :no_mark
  :unfit                    | _     | :seal or :nothing(_) => :out_of_reach
  :stiff                    | _     | :seal or :nothing(_) => :pressed_late
  :firm                     | _     | :seal                => :pressed_late
  :firm                     | _     | :nothing(_)          => :no_mark
}

// A design is `sagging` while any of its wax is soft enough to slump, and the steps are those since
// the lift. It then settles for good, as crisp or as flawed.
type Settling = sagging(steps: Int) | crisp | flawed

pub type Verdict { fault: Fault, share_at_lift: Percent, settling: Settling }

pub spec fn Verdict.has_settled_crisp(self) -> Bool { @settling == :crisp }

// Whether this is the earlier verdict still, though it may have settled since.
pub spec fn Verdict.follows(self, earlier: Verdict) -> Bool {
  @fault == earlier.fault
    and @share_at_lift == earlier.share_at_lift
    and (earlier.settling is :sagging(_) or @settling == earlier.settling)
}

// `wax` is what the signet has just been lifted from.
pub fn Verdict.at_lift(met: Met, made: Made, share: Percent, wax: Sample) -> Verdict {
  Verdict {
    fault: fault_of(met, wax.has_set(), made),
    share_at_lift: share,
    settling: if wax.has_settled() { settled_at(share) } else { :sagging(0) },
  }
}

fn settled_at(share: Percent) -> Settling {
  if share >= crisp_share { :crisp } else { :flawed }
}

pub fn Verdict.a_step_later(self, imprint: Imprint, pool: Pool) -> Verdict {
  claim result.follows(self)

  :sagging(steps) = @settling else return self
  has_settled = Sample.of(pool, imprint.center()).has_settled()
  Verdict {
    ..self,
    settling: if has_settled { settled_at(imprint.share(pool)) } else { :sagging(steps + 1) },
  }
}

pub fn Verdict.report(self, imprint: Imprint, pool: Pool) -> Report {
  claim if imprint.impression.is_unmoved(pool) { result.shows_no_design() }
  claim if @has_settled_crisp() { result.stage != :slumped } else { result.stage != :crisp }
  claim if result.stage == :crisp { imprint.is_whole(pool) }

  Sample { specks, softness, .. } = Sample.of(pool, imprint.center())
  if specks == 0 { return Report { stage: :bare, softness } }
  share = imprint.share(pool)
  stage = @stage(share)
  Report { stage, softness, share: if stage == :unmarked { none } else { share } }
}

// `share` is what shows now.
fn Verdict.stage(self, share: Percent) -> Stage {
  match @settling {
    // What spoils a seal after it has settled is other wax, and not the lifting.
    :crisp => if share >= crisp_share { :crisp } else { :blurred }
    :flawed => @flaw(share)
    :sagging(steps) => {
      is_given_time = @share_at_lift >= crisp_share and steps < sagging_steps
      if share >= crisp_share or is_given_time { :settling } else { @flaw(share) }
    }
  }
}

// A design that has visibly sagged was lifted too early, whatever else was wrong.
fn Verdict.flaw(self, share: Percent) -> Stage {
  if @share_at_lift - share > most_sag { :slumped } else { @fault.stage }
}
