// Reads the stored releases and their withdrawals.
part of state

// The number of the latest release, or 0 before there's one.
pub fn State.last_release(self) -> Int { @releases.size() }

// The number of the latest release that isn't withdrawn, or 0 if there's none.
pub fn State.last_standing(self) -> Int {
  claim 0 <= result <= @last_release() and (result == 0 or @withdrawals.row(result) is none)
  claim every later in result + 1..@last_release() + 1 { @withdrawals.row(later) is not none }

  var number = @last_release()
  while number >= 1 and @withdrawals.has(number) { number -= 1 }
  number
}

// Whether a release covers no models. Only a withdrawal makes one.
pub fn State.is_empty_release(self, number: Int) -> Bool {
  @releases.get(number) is some(release) and release.models.is_empty()
}

// Whether the only differences from `before` are that this release is now withdrawn, and that an
// empty one has been made if a later one stood.
pub spec fn State.has_just_withdrawn(self, before: State, release: Int) -> Bool {
  next = before.last_release() + 1
  identical(self, State { ..before, releases: @releases, withdrawals: @withdrawals })
    and (if before.last_standing() > release {
      before.releases.row(next) is none
        and @last_release() == next
        and @is_empty_release(next)
        and @releases.differs_only_at(before.releases, next)
    } else {
      identical(@releases, before.releases)
    })
    and every number: Int {
      if number == release {
        before.withdrawals.row(number) is none and @withdrawals.row(number) is not none
      } else {
        @withdrawals.row(number) == before.withdrawals.row(number)
      }
    }
}
