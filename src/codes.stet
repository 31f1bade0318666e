// The codes that collaborators know participants by.
import codec
import sha256
import ./items { Participant }

// A study's random secret, which is never sent to anyone.
pub type CodeKey = List<u8> where it.size == 32

pub fn new_key() -> CodeKey { Random.bytes(32) }

// A collaborator gets the same code for a participant in every copy. Without the key, a code says
// nothing about the participant's number, or about their code with anyone else.
pub fn code(key: [u8], collaborator_id: Str, participant: Participant) -> Text {
  require key.size == 32

  mac = sha256.hmac(key, "{participant} {collaborator_id}").to_send()
  "c{codec.hex(mac[..10])}"  // The letter keeps a spreadsheet from reading it as a number.
}

// This collaborator's code for each of these participants, by their number as a table has it.
pub fn by_number(
  key: CodeKey,
  collaborator_id: Str,
  participants: [Participant],
) -> Map<Text, Text> {
  claim every participant in participants {
    result.get("{participant}") == code(key, collaborator_id, participant)
  }

  Map.of(participants, participant => ("{participant}", code(key, collaborator_id, participant)))
}

// These participants, in ascending order of this collaborator's codes. In an order that they
// shared, two collaborators could match their codes by position.
pub fn in_order(
  key: CodeKey,
  collaborator_id: Str,
  participants: [Participant],
) -> List<Participant> {
  participants.sorted_by(participant => code(key, collaborator_id, participant))
}

test "no two codes are the same, for a full study with three collaborators" {
  key = List.filled(32, u8(7))
  var seen = Set<Text>()
  for collaborator in ["1", "11", "1 1"] {
    for participant in 1..=1_000 { expect seen.add(code(key, collaborator, participant)) }
  }

  expect not seen.has(code(List.filled(32, u8(8)), "1", 1))
}
