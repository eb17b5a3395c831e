// One bowler's spells, their overs today, and the rest that their age calls for.

import ./competition { AgeRule }
import ./innings { OverId }

// A bowler who stays at one end misses one over between theirs, and one who changes ends misses
// two. So a spell is broken only by missing a third.
pub const overs_to_break_spell = 3

pub data Spell { overs: List<OverId> }

// A rest that's due after a spell of `spell_overs`. It ends when `overs_left` more are complete.
pub data Rest { spell_overs: Int, overs_left: Int }

pub type Workload {
  pub readonly rule: AgeRule?,
  finished: List<Spell> = [],
  pub readonly spell: List<OverId> = [],  // The latest spell, until its rest is over.
  pub readonly missed: Int = 0,           // The complete overs since then, in any innings.
  pub readonly today: List<OverId> = [],
}
  claim @missed >= 0
  claim @spell.is_empty() or @missed < overs_of_rest(@rule, @spell.size)
  // A young bowler is never past their limit for a spell or a day.
  claim if @rule is some(limits) { @spell.size <= limits.spell and @today.size <= limits.day }

pub spec fn overs_of_rest(rule: AgeRule?, spell_overs: Int) -> Int {
  if rule is some(limits) { max(3, spell_overs * limits.rest) } else { 3 }
}

// The latest spell has lost none of its overs.
pub spec fn keeps_spell(before: Workload, after: Workload) -> Bool {
  after.spell == before.spell
    or (after.spell.size == before.spell.size + 1
      and after.spell[..before.spell.size] == before.spell)
}

// Missing one more over makes three in a row, and completes the rest that the spell calls for.
pub spec fn is_one_over_from_rested(workload: Workload) -> Bool {
  workload.missed + 1 >= overs_of_rest(workload.rule, workload.spell.size)
}

// A ball is counted in the spell and the day, once for each over.
pub spec fn counts_over(before: Workload, after: Workload, over: OverId) -> Bool {
  after.finished == before.finished
    and after.spell == ending_with(before.spell, over)
    and after.today == ending_with(before.today, over)
    and after.missed == 0
}

spec fn ending_with(overs: [OverId], over: OverId) -> [OverId] {
  if overs.last() == over { overs } else { overs + [over] }
}

// A complete over is one of rest for everyone who is in a spell and had no part in it.
pub spec fn counts_rest(before: Workload, after: Workload, over: OverId) -> Bool {
  if before.spell.is_empty() or before.spell.last() == over { return after == before }

  after.today == before.today
    and if is_one_over_from_rested(before) {
      ends_spell(before, after)
    } else {
      after.finished == before.finished
        and after.spell == before.spell
        and after.missed == before.missed + 1
    }
}

// No more rest is due, and the spell is still on the list.
pub spec fn ends_spell(before: Workload, after: Workload) -> Bool {
  after.spell.is_empty() and after.missed == 0 and lists_spells(after.finished, before)
}

// These are the finished spells, and then the latest one.
pub spec fn lists_spells(spells: [Spell], workload: Workload) -> Bool {
  if workload.spell.is_empty() { return spells == workload.finished }

  count = workload.finished.size
  spells.size == count + 1
    and spells[..count] == workload.finished
    and spells[count].overs == workload.spell
}

pub fn Workload.new(rule: AgeRule?) -> Workload { Workload { rule } }

pub fn Workload.spells(self) -> List<Spell> {
  if @spell.is_empty() { @finished } else { @finished + [Spell { overs: @spell }] }
}

// Returns the daily limit, if a ball of this over would go past it.
pub fn Workload.reached_daily_limit(self, over: OverId) -> Int? {
  rule = try @rule
  if @today.last() == over or @today.size < rule.day { none } else { rule.day }
}

// Returns the rest that keeps the bowler from a ball of this over.
pub fn Workload.rest_due(self, over: OverId) -> Rest? {
  if @spell.last() == over or not @must_rest_after(@missed) { return none }

  Rest { spell_overs: @spell.size, overs_left: @rest_length() - @missed }
}

// The first over, from number `from` on, in which the bowler won't be resting if they don't bowl
// before it. `over` is the current one.
pub fn Workload.first_rested_over(self, over: OverId, from: Int) -> Int {
  missed = @missed_before(over, from)
  if missed >= 0 and @must_rest_after(missed) { from + @rest_length() - missed } else { from }
}

// The same for the first over in which they will be resting, if there is one.
pub fn Workload.first_resting_over(self, over: OverId, from: Int) -> Int? {
  missed = @missed_before(over, from)
  if @must_rest_after(missed) { return from }

  until_broken = overs_to_break_spell - missed
  if until_broken > 0 and @must_rest_after(overs_to_break_spell) {
    from + until_broken
  } else {
    none
  }
}

// This is -1 for the current over, if the bowler has had a part in it.
fn Workload.missed_before(self, over: OverId, number: Int) -> Int {
  ahead = number - over.number
  if @spell.last() == over { ahead - 1 } else { @missed + ahead }
}

// Whether the bowler would be resting once they had missed this many overs.
fn Workload.must_rest_after(self, missed: Int) -> Bool {
  rule = @rule else return false
  if @spell.is_empty() or missed >= @rest_length() { return false }

  @spell.size >= rule.spell or missed >= overs_to_break_spell
}

// Without the minimum, the two overs that it takes to change ends would pay for a short spell.
fn Workload.rest_length(self) -> Int {
  earned = if @rule is some(rule) { @spell.size * rule.rest } else { 0 }
  max(earned, overs_to_break_spell)
}

pub fn Workload.allows(self, over: OverId) -> Bool {
  // Once three overs have broken a young bowler's spell, they can't bowl until its rest is over.
  claim if @rule is not none and not @spell.is_empty() and @spell.last() != over and @missed >= 3 {
    not result
  }

  @reached_daily_limit(over) is none and @rest_due(over) is none
}

pub fn Workload.bowl(edit self, over: OverId) {
  proved require @allows(over)

  claim keeps_spell(old self, self) and @spell.last() == over and @today.last() == over
  claim @missed == 0 and @rule == old @rule

  if @spell.last() != over { @spell.push(over) }
  if @today.last() != over { @today.push(over) }
  @missed = 0
}

// Takes note that an over is complete, whoever bowled it.
pub fn Workload.complete_over(edit self, over: OverId) {
  claim @spell == old @spell or (is_one_over_from_rested(old self) and old @spell.last() != over)
  claim @missed <= old @missed + 1 and @today == old @today and @rule == old @rule

  if @spell.is_empty() or @spell.last() == over { return }

  if @missed + 1 >= @rest_length() { @refresh() } else { @missed += 1 }
}

// Ends the spell, with no more rest due.
pub fn Workload.refresh(edit self) {
  if not @spell.is_empty() { @finished.push(Spell { overs: replace(edit @spell, []) }) }
  @missed = 0
}

pub fn Workload.end_day(edit self) {
  @refresh()
  @today.clear()
}
