// A Session runs the view with no terminal.

test "the screen names the story and the keys" {
  story = Story.parse(`{"title": "Ferry", "start": "a", "scenes": {"a": {"lines": {"1": "Hi"}}}}`)
  var session = ui.Session.new((40, 10))
  frame = session.render((edit provider) => with ui.View = edit provider { show(story) })
  expect frame.text().contains("Ferry: 1 scene, 1 line") and frame.text().contains("quit")
}
