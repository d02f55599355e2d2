# icmap

Maps the critical current of simulated superconducting samples over temperature and field.
