import ./samples { joint, manhole, survey_of }

const run: List<Observation> = [joint(1, 100), joint(2, 200), joint(3, 150), manhole(4, 300)]

type Position = Int where 0 <= it < 4

test "uploads may overlap, repeat and come in any order" (uploads: List<List<Position>>) {
  var survey = survey_of([])
  for upload in uploads { survey.add(upload.map(position => run[position])) }

  sent = run.filter(each => uploads.any(upload => upload.has(each.seq - 1)))
  expect survey.observations == sent
  expect survey.is_complete() == (sent == run)
  expect not survey.is_disputed()
}

test "both versions of a disputed observation are kept" {
  survey = survey_of(run + [joint(2, 201)])
  expect survey.is_disputed() and survey.is_complete() and survey.observations.size == 5
}

test "a second version doesn't make up for a missing observation" {
  expect not survey_of([joint(1, 100), joint(1, 101), manhole(3, 300)]).is_complete()
}

test "an abandoned run is complete" {
  expect survey_of([Observation { seq: 1, cm: 40, sight: :abandoned }]).is_complete()
}

test "a saved survey reads back" (arrived: List<Observation>) {
  survey = survey_of(arrived)
  expect json.decode<Survey>(json.encode(survey)) == survey
}
