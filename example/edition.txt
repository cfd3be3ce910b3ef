Tattvārthasūtra

samyagdarśanajñānacāritrāṇi mokṣamārgaḥ ॥ 1.1 ॥
  ┌ «samyagdarśanajñānacāritrāṇi mokṣamārgaḥ» — bhashya, line 1
  │ Right faith, knowledge and conduct together are the path.
  │  ┌ «together» — tika, line 2
  │  │ No one of the three is enough.

tattvārthaśraddhānaṃ samyagdarśanam ॥ 1.2 ॥
  ┌ «samyagdarśanam» — bhashya, line 2
  │ Right faith is trust in things as they are.
  │  ┌ «trust in things as they are» — tika, line 3
  │  │ Not mere opinion.

tan nisargād adhigamād vā ॥ 1.3 ॥
  ┌ «nisargād adhigamād vā» — bhashya, line 3
  │ Right faith arises by nature, or through teaching.

jīvājīvāsravabandhasaṃvaranirjarāmokṣās tattvam ॥ 1.4 ॥

══ Unplaced comments ══

  ┌ Unplaced — tika, line 4
  ├ These locations are equally good. To choose one, end the quotation with its @.
  ├   @ sutra 1.2   sutra, line 5: «tattvārthaśraddhānaṃ» samyagdarśanam
  ├   @ sutra 1.4   sutra, line 9: jīvājīvāsravabandhasaṃvaranirjarāmokṣās «tattvam»
  │ [[tattv- @ sutra]] That which is so.
