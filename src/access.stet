// Who a client is. Staff and services each have tokens, which are read at startup.
import net
import settings
import server/auth_throttle
import server/config
import ./rejection { Rejection }
import ./words { Name }

pub type Caller = staff(Text) | service(Name)

pub type Accounts {
  staff: config.Tokens,
  services: config.Tokens,
  pub readonly service_names: Set<Name>,
}

pub fn Accounts.from_env() -> Accounts {
  staff = config.tokens_from_env("STAFF_TOKENS")
  services = config.tokens_from_env("SERVICE_TOKENS")
  if staff.overlaps(services) {
    fail settings.invalid("SERVICE_TOKENS", "it shares a token with STAFF_TOKENS")
  }

  names = services.names().map(name => {
    Name.of(name)
      else fail settings.invalid("SERVICE_TOKENS", "it has a name that a plan couldn't use")
  })

  Accounts { staff, services, service_names: Set.of(names) }
}

// `line` is the first that the client sent.
pub fn Accounts.sign_in(self, socket: net.Conn, line: [u8]) -> Caller {
  // A client only gets the role, and the name, that its token was found under.
  claim if succeeds {
    any auth_throttle.verify_token_text(_, _, tokens) returned outcome {
      outcome is :valid(owner) and match result {
        :staff(name) => identical(tokens, @staff) and name == owner
        :service(name) => identical(tokens, @services) and name == owner
      }
    }
  }

  match line.utf8_lossy().words().list() {
    ["AUTH", "STAFF", token] => :staff(owner_of(token, socket, @staff))
    ["AUTH", "SERVICE", token] =>
      :service(Name.of(owner_of(token, socket, @services)) else panic("from_env checks the names"))
    else => fail Rejection.denied
  }
}

fn owner_of(token: Str, socket: net.Conn, tokens: config.Tokens) -> Text {
  match auth_throttle.verify_token_text(socket, token, tokens) {
    :valid(name) => name
    :invalid => fail Rejection.denied
    :try_later => fail Rejection.try_later
  }
}
