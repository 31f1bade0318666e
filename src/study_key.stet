// The setting STUDY_KEY, which whoever runs the server hands to researchers. package.stet keeps its
// text inside this module.
import settings { Secret }
import sha256

const min_chars = 16

pub type StudyKey { required: Secret? }

pub fn from_settings() -> StudyKey {
  // An empty setting reads as if it weren't set, and mustn't leave the server open.
  is_set = Env.names().has("STUDY_KEY")
  required = settings.secret("STUDY_KEY")
  if is_set and not (required is some(key) and key.expose().char_count() >= min_chars) {
    fail settings.invalid("STUDY_KEY", "it has to have at least {min_chars} characters")
  }

  StudyKey { required }
}

pub fn StudyKey.is_set(self) -> Bool { @required is not none }

pub fn StudyKey.admits(self, sent: Text?) -> Bool {
  claim if not @is_set() { result }
  claim if @required is some(key) {
    result == (sent is some(text) and text.bytes == key.expose().bytes)
  }

  key = @required else return true
  sent is some(text) and sha256.constant_time_eq(text, key.expose())
}
