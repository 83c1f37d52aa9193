// Why the share that `find_culprit` picks is no scapegoat. None of this is run.
part of extra_break

proof fn culprit_is_no_scapegoat(shares: [Share], at: Int, slack: Int) {
  require is_culprit(shares, at, slack)
  claim is_no_scapegoat(shares[at].blame.origin, shares, slack)

  prove every origin: Origin {
    if minutes_from(shares, origin) > max(slack, 0) {
      minutes_from(shares, shares[at].blame.origin) > slack
    }
  } by {
    large_goes_over(shares, origin, slack)
  }
}

proof fn large_goes_over(shares: [Share], origin: Origin, slack: Int) {
  require minutes_from(shares, origin) > max(slack, 0)
  claim any at, share in shares { share.blame.origin == origin and is_over(shares, at, slack) }
  decreases shares.size

  newest = shares.size - 1
  if shares[newest].blame.origin != origin { large_goes_over(shares[..newest], origin, slack) }
}
