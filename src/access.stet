// Who a client is. Staff and services each have tokens, which are read at startup.
import json
import net
import settings
import server/auth_throttle
import server/config
import ./protocol { max_line_size }
import ./rejection { Rejection }
import ./words { Name }

pub type Caller = staff(Text) | service(Name)

pub type Accounts {
  staff: config.Tokens,
  services: config.Tokens,
  pub readonly service_names: Set<Name>,
}

pub fn Accounts.from_env() -> Accounts {
  staff = read_tokens("STAFF_TOKENS", "AUTH STAFF ")
  services = read_tokens("SERVICE_TOKENS", "AUTH SERVICE ")
  if staff.overlaps(services) {
    fail settings.invalid("SERVICE_TOKENS", "it shares a token with STAFF_TOKENS")
  }

  names = services.names().map(name => {
    Name.of(name)
      else fail settings.invalid("SERVICE_TOKENS", "it has a name that a plan couldn't use")
  })

  Accounts { staff, services, service_names: Set.of(names) }
}

// The library refuses a token with a control character in it or a space at either end. That leaves
// one reason that a token couldn't be sent, which is that it doesn't fit on a line.
fn read_tokens(setting: Literal, line_start: Str) -> config.Tokens {
  tokens = config.tokens_from_env(setting)
  value = settings.secret(setting) else panic("it has just been read")
  max_size = max_line_size - line_start.size
  if token_sizes(value.expose()).any(size => size > max_size) {
    fail settings.invalid(setting, "it has a token of over {max_size} bytes, which can't be sent")
  }

  tokens
}

// A `config.Tokens` only keeps hashes, so this goes back to the setting that it was read from.
fn token_sizes(value: Str) -> List<Size> {
  if not value.trim_start().starts_with("\{") {
    return value.split(',').map(pair => (pair.cut(':').1 else panic("it's name:token")).size)
  }

  names = json.decode<Map<Text, Text>>(value) catch _ { panic("it maps each token to a name") }
  names.map((token, _) => token.size)
}

// `line` is the first that the client sent.
pub fn Accounts.sign_in(self, socket: net.Conn, line: [u8]) -> Caller {
  // A client only gets the role, and the name, that its token was found under.
  claim if succeeds {
    any auth_throttle.verify_token_text(_, _, tokens) returned outcome {
      outcome is :valid(owner) and match result {
        :staff(name) => identical(tokens, @staff) and name == owner
        :service(name) => identical(tokens, @services) and name == owner
      }
    }
  }

  text = line.utf8_lossy()
  (command, rest) = cut_at_white_space(text.trim())
  (role, token) = cut_at_white_space(rest)
  match (command, role) {
    ("AUTH", "STAFF") => :staff(owner_of(token, socket, @staff))
    ("AUTH", "SERVICE") =>
      :service(Name.of(owner_of(token, socket, @services)) else panic("from_env checks the names"))
    else => fail Rejection.denied
  }
}

// Returns the first word, and what follows the white space after it. In a request only a space ends
// a word, but an AUTH has always taken tabs and the like too, and clients may sign in that way.
fn cut_at_white_space(text: Str) -> (Str, Str) {
  end = text.bytes.find_where(byte => byte.is_space()) else text.size
  (text[..end], text[end..].trim_start())
}

fn owner_of(token: Str, socket: net.Conn, tokens: config.Tokens) -> Text {
  match auth_throttle.verify_token_text(socket, token, tokens) {
    :valid(name) => name
    :invalid => fail Rejection.denied
    :try_later => fail Rejection.try_later
  }
}
