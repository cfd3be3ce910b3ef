Tattvārthasūtra

samyagdarśanajñānacāritrāṇi mokṣamārgaḥ ॥ 1.1 ॥

tattvārthaśraddhānaṃ samyagdarśanam ॥ 1.2 ॥

tan nisargād adhigamād vā ॥ 1.3 ॥

jīvājīvāsravabandhasaṃvaranirjarāmokṣās tattvam ॥ 1.4 ॥
