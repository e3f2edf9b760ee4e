{
  "quay.1": "Nebel verhüllt das andere Ufer, {name}.",
  "quay.2": "Du hast {coins} Münzen.",
  "quay.to_market": "Zum Markt gehen",
  "quay.to_ferry": "Die Fähre besteigen",
  "market.1": "Aale! Frische Aale!",
  "market.2": "Eine Laterne kostet {price} Münzen.",
  "market.to_cellar": "Der Katze folgen",
  "market.to_quay": "Zurückgehen",
  "cellar.1": "",
  "cellar.to_tunnel": "Sie öffnen",
  "tunnel.1": "Von oben tropft Wasser.",
  "tunnel.2": "Der Weg ist überflutet.",
  "tunnel.to_market": "Hinausklettern",
  "ferry.1": "Das macht {fare} Münzen.",
  "ferry.2": "Lass die Hände aus dem Wasser.",
  "ferry.to_beach": "Sich setzen",
  "beach.1": "Die Fähre legt lautlos ab.",
  "beach.to_chapel": "Zur Kapelle gehen",
  "beach.to_lighthouse": "Zum Leuchtturm gehen",
  "chapel.1": "",
  "chapel.2": "",
  "chapel.to_lighthouse": "Sie mitnehmen",
  "lighthouse.1": "Die Treppe hat {steps} Stufen.",
  "lighthouse.2": "Die große Lampe ist kalt.",
  "lighthouse.to_dawn": "Sie anzünden",
  "lighthouse.to_dark": "Sie lassen",
  "dawn.1": "Der Nebel lichtet sich.",
  "dawn.2": "",
  "dark.1": "Jetzt hütest du den Turm."
}
