// A festival, as it's stored.
import ./work { Name }

// `organizer` is a member's id.
pub data Festival { name: Name, organizer: Text }
