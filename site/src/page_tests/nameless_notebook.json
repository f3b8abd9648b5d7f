{"weeks":[
  {"id":1,"begun":"2027-03-01","entries":[{"word":"said","variants":[],"sentence":""},{"word":"could","variants":[],"sentence":""}]},
  {"id":2,"begun":"2027-03-08","entries":[{"word":"water","variants":[],"sentence":""}]}],
"attempts":[
  {"word":"said","written":"sed","correction":"said","task":"recall","when":{"at":"2027-03-01T09:00:00.000252Z","day":"2027-03-01"}},
  {"word":"could","written":"could","task":"recall","when":{"at":"2027-03-01T09:00:00.000252Z","day":"2027-03-01"}},
  {"word":"water","written":"water","task":"recall","when":{"at":"2027-03-08T09:00:00.000252Z","day":"2027-03-08"}},
  {"word":"said","written":"said","task":"recall","when":{"at":"2027-03-08T09:00:00.000252Z","day":"2027-03-08"}}],
"tests":[
  {"week_id":1,"day":"2027-03-01","answers":[
    {"attempt":{"word":"said","written":"sed","correction":"said","task":"recall","when":{"at":"2027-03-01T09:00:00.000252Z","day":"2027-03-01"}}},
    {"attempt":{"word":"could","written":"could","task":"recall","when":{"at":"2027-03-01T09:00:00.000252Z","day":"2027-03-01"}}}],"answers_so_far":2},
  {"week_id":2,"day":"2027-03-08","answers":[
    {"attempt":{"word":"water","written":"water","task":"recall","when":{"at":"2027-03-08T09:00:00.000252Z","day":"2027-03-08"}}},
    {"attempt":{"word":"said","written":"said","task":"recall","when":{"at":"2027-03-08T09:00:00.000252Z","day":"2027-03-08"}},"is_earlier":true,"is_just_corrected":true}],"answers_so_far":4}],
"standings":{"said":{"retyped":"2027-03-08T09:00:00.000252Z"},"could":{"one_star":"2027-03-01"},"water":{"one_star":"2027-03-08"}},
"next_id":3}
