pub fn last_seal_share(seals: Seals, pool: Pool) -> Percent {
  seals.last_seal?.imprint.share(pool) else panic("there's no seal")
}
