{
  "title": "The Lantern Ferry",
  "start": "quay",
  "scenes": {
    "quay": {
      "lines": {
        "quay.1": "Fog hides the far shore, {name}.",
        "quay.2": "You have {coins} coins."
      },
      "choices": [
        { "id": "quay.to_market", "text": "Visit the market", "to": "market" },
        { "id": "quay.to_ferry", "text": "Board the ferry", "to": "ferry" }
      ]
    },
    "market": {
      "lines": {
        "market.1": "Eels! Fresh eels!",
        "market.2": "A lantern costs {price} coins."
      },
      "choices": [
        { "id": "market.to_cellar", "text": "Follow the cat", "to": "cellar" },
        { "id": "market.to_quay", "text": "Go back", "to": "quay" }
      ]
    },
    "cellar": {
      "lines": {
        "cellar.1": "The cat sits on a trapdoor."
      },
      "choices": [
        { "id": "cellar.to_tunnel", "text": "Open it", "to": "tunnel" }
      ]
    },
    "tunnel": {
      "lines": {
        "tunnel.1": "Water drips overhead.",
        "tunnel.2": "The way ahead is flooded."
      },
      "choices": [
        { "id": "tunnel.to_market", "text": "Climb out", "to": "market" }
      ]
    },
    "ferry": {
      "lines": {
        "ferry.1": "That's {fare} coins, {name}.",
        "ferry.2": "Keep your hands out of the water."
      },
      "choices": [
        { "id": "ferry.to_beach", "text": "Sit down", "to": "beach" }
      ]
    },
    "beach": {
      "lines": {
        "beach.1": "The ferry leaves without a sound."
      },
      "choices": [
        { "id": "beach.to_chapel", "text": "Walk to the chapel", "to": "chapel" },
        { "id": "beach.to_lighthouse", "text": "Walk to the lighthouse", "to": "lighthouse" }
      ]
    },
    "chapel": {
      "lines": {
        "chapel.1": "{count} candles are burning.",
        "chapel.2": "One of them bears your name."
      },
      "choices": [
        { "id": "chapel.to_lighthouse", "text": "Take it", "to": "lighthouse" }
      ]
    },
    "lighthouse": {
      "lines": {
        "lighthouse.1": "The stairs have {steps} steps.",
        "lighthouse.2": "The great lamp is cold."
      },
      "choices": [
        { "id": "lighthouse.to_dawn", "text": "Light it", "to": "dawn" },
        { "id": "lighthouse.to_dark", "text": "Leave it", "to": "dark" }
      ]
    },
    "dawn": {
      "lines": {
        "dawn.1": "The fog lifts.",
        "dawn.2": "The boats come home, {name}."
      }
    },
    "dark": {
      "lines": {
        "dark.1": "You are the keeper now."
      }
    }
  }
}
