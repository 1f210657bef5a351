// Reads the values of `--rename`, which say that two of a team's names are one player's.
import ./game { Player }
import ./names { NameKey }

pub data Faulty { text: Text, reason: Text }

// What's renamed in one team.
pub type Renaming {
  new_keys: Map<Player, Player> = Map(),  // Each OLD's NEW.
  spellings: Map<Player, Text> = Map(),   // Each NEW, as it was first spelled.
}
  // No NEW is an OLD, so a name never needs renaming again.
  claim every old_key, new_key in @new_keys {
    @spellings.has(new_key) and not @spellings.has(old_key)
  }

pub type Renames { by_team: Map<NameKey, Renaming> = Map() }

data Rename { text: Str, team: Str, old_name: Str, new_name: Str }

pub fn parse(texts: [Text]) -> Renames {
  var renames = Renames {}
  for text in texts {
    rename = split(text)
    renames.by_team.get_or_insert(names.key(rename.team), Renaming {}).add(rename)
  }

  renames
}

fn split(text: Str) -> Rename {
  (team, some(players)) = text.cut(':') else fail Faulty { text, reason: "it has no ':'" }
  (old_name, some(new_name)) = players.cut('=')
    else fail Faulty { text, reason: "it has no '=' after its ':'" }
  rename = Rename {
    text,
    team: names.trim(team),
    old_name: names.trim(old_name),
    new_name: names.trim(new_name),
  }

  if rename.team.is_empty() { fail rename.fault("its team is blank") }
  for name in [rename.old_name, rename.new_name] {
    if name.is_empty() { fail rename.fault("a player's name is blank") }
    if names.player_key(name, names.key(rename.team)) is none {
      fail rename.fault("'{name}' isn't a name")
    }
  }

  rename
}

fn Rename.fault(self, reason: Str) -> Faulty { Faulty { text: @text, reason } }

fn Renaming.add(edit self, rename: Rename) {
  (old_key, new_key) = (names.key(rename.old_name), names.key(rename.new_name))
  if @new_keys.has(old_key) { fail rename.fault("'{rename.old_name}' is renamed twice") }
  if @spellings.has(old_key) or old_key == new_key {
    fail rename.fault("'{rename.old_name}' is both an old name and a new one")
  }

  if @new_keys.has(new_key) {
    fail rename.fault("'{rename.new_name}' is both an old name and a new one")
  }

  if not @spellings.has(new_key) { @spellings[new_key] = rename.new_name }
  @new_keys[old_key] = new_key
}

// None if no `--rename` is for this team.
pub fn Renames.of(self, team: NameKey) -> read Renaming? { @by_team.get(team) }

// The name that this one's figures are added to, which is itself unless it's an OLD.
pub fn Renaming.key_for(self, key: Player) -> Player {
  claim not @is_old(result)
  claim if @is_old(key) { @is_new(result) } else { result == key }

  @new_keys.get(key) else key
}

pub spec fn Renaming.is_old(self, key: Player) -> Bool { @new_keys.has(key) }

pub fn Renaming.is_new(self, key: Player) -> Bool { @spellings.has(key) }

// None unless the name is a NEW.
pub fn Renaming.spelling(self, key: Player) -> read Text? { @spellings.get(key) }
