{
  "quay.1": "La niebla oculta la otra orilla, {name}.",
  "quay.2": "Tienes {coins} monedas.",
  "quay.to_market": "Ir al mercado",
  "quay.to_ferry": "Subir a la barca",
  "market.1": "¡Anguilas! ¡Anguilas frescas!",
  "market.2": "Un farol cuesta {price} monedas.",
  "market.to_cellar": "Seguir al gato",
  "market.to_quay": "Volver",
  "cellar.1": "El gato está sentado sobre una trampilla.",
  "cellar.to_tunnel": "Abrirla",
  "tunnel.1": "",
  "tunnel.2": "",
  "tunnel.to_market": "",
  "ferry.1": "Son {fare} monedas, {name}.",
  "ferry.2": "No metas las manos en el agua.",
  "ferry.to_beach": "Sentarse",
  "beach.1": "La barca se aleja sin ruido.",
  "beach.to_chapel": "Ir a la capilla",
  "beach.to_lighthouse": "Ir al faro",
  "chapel.1": "",
  "chapel.2": "",
  "chapel.to_lighthouse": "",
  "lighthouse.1": "",
  "lighthouse.2": "",
  "lighthouse.to_dawn": "",
  "lighthouse.to_dark": "",
  "dawn.1": "",
  "dawn.2": "",
  "dark.1": ""
}
