// The settings say who the head referee is. That's how a new server gets its first official, and
// how the post is handed over.
import server/account
import server/config
import server/db
import ./access
import ./sessions { OfficialName }

pub fn name_from_settings() -> OfficialName {
  given = Env.get("HEAD_REFEREE") else fail config.invalid("HEAD_REFEREE", "it isn't set")
  OfficialName.of(sessions.normalize(given))
    else fail config.invalid("HEAD_REFEREE", "it isn't a valid name")
}

// Whoever held the post before becomes a referee. If the password hasn't changed, its hash is kept,
// so that a restart doesn't sign the head referee out.
pub fn appoint(name: OfficialName) {
  rules = account.PasswordRules {}
  hash = match access.find_credentials(name) {
    some(known) => account.hash_env_password_if_changed(
      "HEAD_REFEREE_PASSWORD",
      rules,
      known.password_hash,
    ) else known.password_hash
    none => account.hash_env_password("HEAD_REFEREE_PASSWORD", rules)
  }

  db.transaction(tx => {
    officials = access.officials_at_startup()
    tx.execute("update {officials} set role = 'referee' where role = 'head_referee'")
    tx.execute("""
      insert into {officials} (name, role, password_hash) values ({name}, 'head_referee', {hash})
      on conflict (name) do update set role = 'head_referee', password_hash = {hash}
      """)
  })
}
