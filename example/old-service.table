# signal | starting   | ready       | reloading  | stopping
HUP      | hold       | reload HUP  | hold       | drop
TERM     | hold       | stop WINCH  | hold       | merge
INT      | stop KILL  | stop WINCH  | stop WINCH | stop KILL
USR1     | hold       | send USR2   | send USR2  | drop

starting  -> ready    "accepting connections"
reloading -> ready    "configuration loaded"
ready     -> stopping "shutting down"

stop-wait  5s
stop-limit 10s
