// What the screens call things.
import ../../src/roles { Role }

pub table role_title(role: Role) -> Str {
  :analyst  => "Analyst"
  :reviewer => "Reviewer"
  :lead     => "Lead"
}

pub table role_duties(role: Role) -> Str {
  :analyst  => "traces squares"
  :reviewer => "also checks seams"
  :lead     => "also runs jobs and people"
}
