stet 56 sha384:658c0ceddce032c2ec93ad0d6c2df790ca35b82e3f3ce2910de0543e517042ed50e513aa28f6096ac7d51be6bb79e9c1

// The sites that the page may load from or send to. It checks each address against this as it runs (stet doc NEEDS, Pages).
limits site
  may connect to self

  // Other files may only ask a match the questions that `secrets_stay_hidden` covers. So they can't
  // call a new method, or try out a move on a copy. The forecast's proof does play on one.
  only site/src/session, site/src/forecast_proof may use site/src/game.stet except site/src/game.Game.your_hand, site/src/game.Game.your_evidence, site/src/game.Game.can_translate, site/src/game.Game.can_play, site/src/game.Game.judged_round, site/src/game.Game.rounds_left, site/src/game.Game.is_under_way, site/src/game.Game.inscription, site/src/game.Game.reading_of, site/src/game.Game.face_up, site/src/game.Game.face_up_cards, site/src/game.Game.wager_of, site/src/game.Game.wins_of, site/src/game.Game.points_of, site/src/game.Game.scored_deals, site/src/game.Game.score_of, site/src/game.Game.front_runners
  nobody may use site/src/forecast_proof.stet

  // A saved match has the cipher in it.
  only site/src/session may use Storage, json.encode

ui site/
