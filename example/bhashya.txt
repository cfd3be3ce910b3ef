[[samyag- ... -mārgaḥ]] Right faith, knowledge and conduct together are the path.
[[samyag- @ 1.2]] Right faith is trust in things as they are.
[[nisargād ... vā]] Right faith arises by nature, or through teaching.
