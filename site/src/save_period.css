.save-period { width: 100%; }
