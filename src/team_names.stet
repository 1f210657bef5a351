// How one log spells a team and its players. Everything else knows a player by their key, and asks
// here for a spelling to show.
import ./game { Player }
import ./names { NameKey }
import ./renames { Renaming }

pub type TeamNames {
  pub readonly team: Text,
  pub readonly team_key: NameKey,
  spellings: Map<Player, Text> = Map(),  // Each player's first.
  as_typed: Map<Text, Player> = Map(),   // It saves working out a name's key at every row.
}
  claim if names.key(@team) returns key { key == @team_key }

pub fn TeamNames.new(team: Str) -> TeamNames { TeamNames { team, team_key: names.key(team) } }

// Returns the player who has this name, or none if it's a stand-in.
pub fn TeamNames.add(edit self, name: Str) -> Player? {
  if @as_typed.get(name) is some(known) { return known }

  player = try names.player_key(name, @team_key)
  if not @spellings.has(player) { @spellings[player] = name }
  @as_typed[name] = player
  player
}

pub fn TeamNames.spell(self, player: Player) -> Str {
  from self

  @spellings.get(player) else panic("a game's players all come from its log")
}

// `spelled` has one name for each of these players, which is the log's spelling of them.
pub spec fn TeamNames.are_spellings(self, spelled: [Text], players: [Player]) -> Bool {
  spelled.size == players.size
    and every player in players { @spellings.get(player) is some(it) and spelled.has(it) }
}

// They're in the order of their spellings, which needn't be that of their keys.
pub fn TeamNames.spell_all(self, players: [Player]) -> List<Text> {
  claim @are_spellings(result, players)

  var spelled = players.map(player => copy @spell(player))
  spelled.sort()
  spelled
}

// Each OLD gives way to its NEW, which is spelled as its `--rename` has it.
pub fn TeamNames.renamed(self, renaming: Renaming) -> TeamNames {
  var spellings = Map<Player, Text>()
  for own, spelling in @spellings {
    player = renaming.key_for(own)
    spellings[player] = renaming.spelling(player) else spelling
  }

  TeamNames { team: @team, team_key: @team_key, spellings }
}
