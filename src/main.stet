// A land registry. NOTES.md lists what must always hold, and README.md says what checks each rule.
import cores
import settings
import system
import server/auth
import server/config
import server/http
import server/saved_state
import ./correcting
import ./deciding
import ./lodging
import ./parcels
import ./privacy
import ./query
import ./queue
import ./revising
import ./searching
import ./state { database }

// A route that makes no write can only refuse, unless its query has been checked for unknown names.
claim before http.route_answers(_, _, answer) inside http.run_route {
  answer is :refused(_) or query.allow_only returned _ or saved_state.Database.write called
}

fn add_routes(edit router: http.Router<Text>, tokens_file: Path) {
  parcels.add_routes(edit router)
  lodging.add_routes(edit router)
  revising.add_routes(edit router)
  deciding.add_routes(edit router)
  correcting.add_routes(edit router)
  queue.add_routes(edit router)
  searching.add_routes(edit router)
  router.health("/healthz", () => true)
  router.background(() => config.reload_tokens(tokens_file, 1s))
}

fn sign_in(request: http.SignInRequest) -> auth.SignIn<Text> {
  auth.by_token(request.bearer(), config.LiveTokens.tokens().value)
}

fn main() {
  system.private_file_modes()  // so that this machine's other users can't read what it saves
  host = settings.host("HOST") else "127.0.0.1"
  port = settings.port("PORT") else 8080
  tokens_file = settings.path("TOKENS_FILE") else "tokens.txt"
  var tokens = config.LiveTokensState.new(config.tokens_from_file(tokens_file))
  notice_period = lodging.notice_period_from_settings()
  http_config = http.Config {
    max_body: 65_536,
    logged_params: ["parcel", "number"],
    recheck_interval: 1s,  // so that a long correction ends soon after its token is revoked
  }

  // Check the settings first, since opening the data may upgrade it, and that can't be undone.
  http_config.validate(host)
  with saved_state.Store = database.open(),
      config.LiveTokens = edit tokens,
      settings.Given = settings.give(notice_period) {
    cores.each(config.core_count(port), _ => {
      http.serve(
        host,
        port,
        http_config,
        sign_in,
        http.coded_errors,
        router => add_routes(edit router, tokens_file),
        store: database.upkeep(),
      )
    })
  }
}
