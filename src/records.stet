// The rows that the server saves. The page never gets these, but only what a query makes of them.
import ../share/job_details { JobDetails }

pub type PersonName = Text
  where not it.is_blank() and it.char_count() <= 100, "Enter a name of up to 100 characters."

pub data Colleague { name: PersonName }

pub data Job { details: JobDetails, manager_id: Text }
