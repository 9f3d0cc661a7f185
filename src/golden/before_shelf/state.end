
3351300759 1557 6 2 1256
