// The rules that a governor writes, and how one of them is chosen for an act.
import json { Json }

pub const max_rules = 20
pub const longest_mark = 14

// A report is two acts, since the rules may mark both sides of it.
pub type Deed = helped | refused | made_report | was_reported

pub type Repute = good | bad

pub fn repute(standing: Int) -> Repute {
  claim (result is :good) == (standing >= 0)

  if standing < 0 { :bad } else { :good }
}

pub fn Repute.opposite(self) -> Repute {
  if self is :good { :bad } else { :good }
}

// What the town believes that someone did, and the names that they and the other party had then.
// It's all that a rule can go by.
pub data Act { deed: Deed, own: Repute, other: Repute }

pub type Points = Int where -10 <= it <= 10
pub type Lifetime = Int where 1 <= it <= longest_mark

// A name that's left out matches either. A rule of 0 points excuses an act from the later rules.
// The default lifetime is kept only here. It's a bare number because Rule is stored, and stet
// counts giving it a name as a change to the stored type.
pub data Rule { when: Deed, own: Repute?, other: Repute?, points: Points, lasts: Lifetime = 3 }
pub Rule is Json

pub type Rules = List<Rule> where it.size <= max_rules

// A rule as a request gives it. A field with a default would refuse null, so `lasts` is optional.
pub data NewRule is Json {
  when: Deed,
  own: Repute?,
  other: Repute?,
  points: Points,
  lasts: Lifetime?,
}

pub type NewRules = List<NewRule> where it.size <= max_rules

// Whether these are the rules that were sent, with a lifetime of 3 for each that gave none. That's
// README.md's 3, and not Rule's, so that a slip there can't change the claims too.
pub spec fn are_as_sent(rules: Rules, sent: NewRules) -> Bool {
  rules.size == sent.size and every at, rule in rules {
    (rule.when, rule.own, rule.other) == (sent[at].when, sent[at].own, sent[at].other)
      and rule.points == sent[at].points
      and rule.lasts == (sent[at].lasts else 3)
  }
}

pub fn with_defaults(sent: NewRules) -> Rules {
  sent.map((NewRule { when, own, other, points, lasts }) => {
    usual = Rule { when, own, other, points }
    Rule { ..usual, lasts: lasts else usual.lasts }
  })
}

// A town has at most one policy that starts on each night, so `from_night` names it.
pub data Policy { from_night: Int, rules: Rules }

pub spec fn covers(rule: Rule, act: Act) -> Bool {
  rule.when == act.deed
    and (rule.own is none or rule.own == some(act.own))
    and (rule.other is none or rule.other == some(act.other))
}

pub spec fn is_first_to_cover(rules: [Rule], at: Int, act: Act) -> Bool {
  0 <= at < rules.size and covers(rules[at], act) and every i in 0..at { not covers(rules[i], act) }
}

// Returns the position of the one rule that decides an act.
pub fn Policy.rule_for(self, act: Act) -> Size? {
  claim match result {
    some(at) => is_first_to_cover(@rules, at, act)
    none => every rule in @rules { not covers(rule, act) }
  }

  @rules.find_where(rule => {
    rule.when == act.deed
      and (rule.own else act.own) == act.own
      and (rule.other else act.other) == act.other
  })
}
