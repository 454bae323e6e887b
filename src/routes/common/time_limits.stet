// Options for the routes that can take longer than most.
import server/http

// A page that reruns many tanks over long records can take seconds, so it runs behind other work.
pub const long_read = http.Options { slow: :finish }

// A change usually gets a second, and one that tries many weekends on a long record takes more.
pub const long_write = http.Options { cpu: 60s, time_limit: 60s }
