// An answer that may be neither yes nor no. Doubt spreads, unless the other side settles the
// matter.
pub type Verdict = no | undecided | yes

pub fn decided(is_true: Bool) -> Verdict {
  if is_true { :yes } else { :no }
}

// The best that can be said of something that a browser may throw away.
pub fn ceiling(is_at_risk: Bool) -> Verdict {
  if is_at_risk { :undecided } else { :yes }
}

pub table both(a: Verdict, b: Verdict) -> Verdict {
  :no  | _    => :no
  _    | :no  => :no
  :yes | :yes => :yes
  _    | _    => :undecided
}

pub table either(a: Verdict, b: Verdict) -> Verdict {
  :yes | _    => :yes
  _    | :yes => :yes
  :no  | :no  => :no
  _    | _    => :undecided
}

pub table opposite(verdict: Verdict) -> Verdict {
  :yes       => :no
  :no        => :yes
  :undecided => :undecided
}
