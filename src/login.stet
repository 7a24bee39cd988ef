// The user name and password for the relay.
import settings
import smtp

// Other modules can pass a sealed value around, but can't read it, print it or give it to a port.
sealed Sealed

pub type Login { user: Text, password: Sealed<Text> }

// Returns none if SMTP_PASSWORD is unset or empty.
pub fn from_environment(user: Str) -> Login? {
  password = try settings.secret("SMTP_PASSWORD")
  Login { user, password: Sealed("{password.expose()}") }
}

// The client only asks for this once the connection is encrypted.
pub fn Login.sign_in(self, edit client: smtp.Client, edit outgoing: List<u8>) -> smtp.Step {
  client.sign_in(@user, reveal @password.bytes, edit outgoing)
}
